// Takes the GPS's artifacts out of a track: jumps, pauses and jitter. It also finds the gaps.
import ./plane { Point, distance }

// A fix on flat ground. `seconds` counts from the start of the walk.
pub data Sample { seconds: F64, point: Point }

// Two fixes can be this far apart from noise alone, in meters.
const noise = 8.0

// In meters a second. Nobody walks a boundary faster.
const top_speed = 3.0

const longest_jump_seconds = 60.0

// Drops the fixes between a leap away from the track and the leap back. A jump at either end of the
// track has only one of those.
pub fn without_jumps(samples: [Sample]) -> List<Sample> {
  claim is_selection(result, samples)

  start = false_start(samples)
  backward =
    samples[start..].reversed().map(sample => Sample { ..sample, seconds: -sample.seconds })
  end = samples.size - false_start(backward)

  var kept = List<Sample>(), at = start
  while at < end {
    kept.push(samples[at])
    at += jump_size(samples[at..end]) + 1
  }

  kept
}

// Returns how many of the first fixes are a jump. They go nowhere, and are left by a leap that's
// never undone.
fn false_start(samples: [Sample]) -> Size {
  var start = 0
  for at in 1..samples.size {
    if samples[at].seconds - samples[0].seconds > longest_jump_seconds { break }
    if is_leap(samples[at - 1], samples[at]) {
      if jump_size(samples[at - 1..]) > 0 { break }
      start = at
    } else if distance(samples[start].point, samples[at].point) > noise {
      break
    }
  }

  start
}

// Each of the kept fixes is one of the samples, unchanged, and they're in the same order.
spec fn is_selection(kept: [Sample], samples: [Sample]) -> Bool {
  last = kept.last() else return true
  any at in 0..samples.size {
    identical(samples[at], last) and is_selection(kept[..kept.size - 1], samples[..at])
  }
}

fn is_leap(from: Sample, to: Sample) -> Bool {
  distance(from.point, to.point) > noise + top_speed * (to.seconds - from.seconds)
}

// Returns how many fixes after the first are a jump. A leap that's never undone isn't one, since
// either side of it could be the true track.
fn jump_size(samples: [Sample]) -> Size {
  if samples.size < 2 or not is_leap(samples[0], samples[1]) { return 0 }

  var offset = samples[1].point.minus(samples[0].point)
  for at in 2..samples.size {
    if samples[at - 1].seconds - samples[1].seconds > longest_jump_seconds { break }
    moved = offset.plus(samples[at].point.minus(samples[at - 1].point))
    is_undone = moved.length() <= offset.length() / 2
    if is_undone and not is_leap(samples[0], samples[at]) { return at - 1 }
    if is_leap(samples[at - 1], samples[at]) { offset = moved }
  }

  0
}

pub fn is_gap(from: Point, to: Point, max_gap: F64) -> Bool {
  // The other claims about gaps call this function, so here it's spelled out without any helper.
  claim result
    == (((to.x - from.x) * (to.x - from.x) + (to.y - from.y) * (to.y - from.y)).sqrt() > max_gap)

  distance(from, to) > max_gap
}

// Part of a track with no gap in it. Only within one is it safe to assume where the agent went
// between two fixes.
pub type Stretch { pub readonly samples: List<Sample>, max_gap: F64 }
  claim @samples.size > 0
  claim every i in 1..@samples.size {
    not is_gap(@samples[i - 1].point, @samples[i].point, @max_gap)
  }

fn Stretch.start(self) -> Point { @samples[0].point }
fn Stretch.end(self) -> Point { @samples[@samples.size - 1].point }

pub fn split_at_gaps(samples: [Sample], max_gap: F64) -> List<Stretch> {
  claim every stretch in result { identical(stretch.max_gap, max_gap) }
  claim identical(result.flat_map(stretch => stretch.samples), samples)

  // Nothing else splits it.
  claim every i in 1..result.size { is_gap(result[i - 1].end(), result[i].start(), max_gap) }

  var stretches = List<Stretch>(), start = 0
  while start < samples.size {
    stretch = first_stretch(samples[start..], max_gap)
    start += stretch.samples.size
    stretches.push(stretch)
  }

  stretches
}

fn first_stretch(samples: [Sample], max_gap: F64) -> Stretch {
  require not samples.is_empty()

  var end = 1
  while end < samples.size and not is_gap(samples[end - 1].point, samples[end].point, max_gap) {
    end += 1
  }

  Stretch { samples: samples[..end], max_gap }
}

// Returns the line that the agent walked. It's filled in within each stretch, and never across a
// gap.
pub fn walked_path(samples: [Sample], max_gap: F64, spacing: F64) -> List<Point> {
  claim keeps_gaps(result, samples, max_gap)

  stretches = split_at_gaps(samples, max_gap)
  var path = List<Point>()
  spec var done = 0
  for at, stretch in stretches {
    invariant done == stretches[..at].sum(earlier => earlier.samples.size) and done <= samples.size
    invariant identical(stretches[..at].flat_map(earlier => earlier.samples), samples[..done])
    invariant keeps_gaps(path, samples[..done], max_gap)
    invariant done == 0 or (path.size > 0 and is_at(path[path.size - 1], samples[done - 1].point))

    path.extend(stretch.path(spacing))
    spec done += stretch.samples.size
  }

  path
}

// Each gap between two fixes is a single step of the path, from the one fix to the other.
pub spec fn keeps_gaps(path: [Point], samples: [Sample], max_gap: F64) -> Bool {
  every i in 1..samples.size {
    if is_gap(samples[i - 1].point, samples[i].point, max_gap) {
      any k in 1..path.size {
        is_at(path[k - 1], samples[i - 1].point) and is_at(path[k], samples[i].point)
      }
    }
  }
}

// Unlike `identical`, this takes -0 for 0.
spec fn is_at(a: Point, b: Point) -> Bool { identical(a, b) or a == b }

// Returns the line that the agent walked, as points at most `spacing` apart. It begins and ends on
// the stretch's own first and last fixes, so that a gap beside it keeps its size.
pub fn Stretch.path(self, spacing: F64) -> List<Point> {
  claim result.size > 0
    and identical(result[0], @start())
    and is_at(result[result.size - 1], @end())

  var path: List<Point> = [@start()]
  waypoints = smoothed(without_pauses(@samples)) + [@end()]
  for point in waypoints {
    start = path[path.size - 1]
    if point == start { continue }
    steps = (distance(start, point) / spacing).ceil().to_int() else panic("the earth is finite")
    for step in 1..steps {
      path.push(plane.between(start, point, F64(step) / F64(steps)))
    }

    path.push(point)
  }

  path
}

// An agent who stays within this many meters of one place for this long is standing still, or else
// is walking slowly.
const pause_radius = 8.0
const shortest_pause_seconds = 45.0

// Replaces the scribble of each pause by its center.
fn without_pauses(samples: [Sample]) -> List<Sample> {
  var kept = List<Sample>(), at = 0
  while at < samples.size {
    huddle = first_huddle(samples[at..])
    if not is_pause(huddle) {
      // A pause may still begin in the second half.
      passed = huddle[..huddle.size.ceil_div(2)]
      kept.extend(passed)
      at += passed.size
      continue
    }

    center = center_of(huddle)
    arrival = huddle.find_where(sample => distance(sample.point, center) <= pause_radius)
      else panic("a huddle's last fix is near its center")
    kept.extend(huddle[..arrival])

    // The pause's first fixes may have been passed over with an earlier huddle.
    while kept.last() is some(last) and distance(last.point, center) <= pause_radius {
      kept.truncate(kept.size - 1)
    }

    kept.push(Sample { seconds: huddle[huddle.size / 2].seconds, point: center })
    at += huddle.size
  }

  kept
}

fn is_pause(huddle: [Sample]) -> Bool {
  huddle[huddle.size - 1].seconds - huddle[0].seconds >= shortest_pause_seconds
    and not is_slow_walk(huddle)
}

// In meters a second. Once its jitter is averaged out, a GPS seldom drifts as fast as this.
const slowest_pace = 0.15
const averaged_seconds = 10.0

// Tests whether the agent keeps moving, and goes no farther than it takes to come in and turn
// round.
fn is_slow_walk(huddle: [Sample]) -> Bool {
  places = huddle
    .chunks_by(sample => ((sample.seconds - huddle[0].seconds) / averaged_seconds).floor())
    .map(part => Sample {
      seconds: part.sum(sample => sample.seconds) / F64(part.size),
      point: center_of(part),
    })

  var walked = 0.0
  for at in 1..places.size {
    meters = distance(places[at - 1].point, places[at].point)
    if meters < slowest_pace * (places[at].seconds - places[at - 1].seconds) { return false }
    walked += meters
  }

  walked <= 5 * pause_radius
}

// Returns the leading fixes that each stay near the center of those before them.
fn first_huddle(samples: [Sample]) -> [Sample] {
  var center = samples[0].point, size = 1
  while size < samples.size and distance(samples[size].point, center) <= pause_radius {
    center = plane.between(center, samples[size].point, 1 / F64(size + 1))
    size += 1
  }

  samples[..size]
}

fn center_of(samples: [Sample]) -> Point { plane.mean(samples.map(sample => sample.point)) }

const smoothing_seconds = 2.0

// Averages each fix with up to two on either side, if they're close enough in time that doing so
// hardly rounds a corner.
fn smoothed(samples: [Sample]) -> List<Point> {
  List.filled_by(samples.size, at => {
    var reach = min(2, min(at, samples.size - 1 - at))
    while samples[at + reach].seconds - samples[at - reach].seconds > 2 * smoothing_seconds {
      reach -= 1
    }

    center_of(samples[at - reach..at + reach + 1])
  })
}
