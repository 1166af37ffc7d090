// A simulated agent with a phone.
import random
import ./cleaning { Sample }
import ./figures
import ./plane { Point }
import ./shapes { laps, nakuru, path_through }
import ./survey { Rules, Survey }
import ./tracks { Fix, Walk, WalkId }

// Records a walk through the waypoints, at a meter and a fix each second.
pub fn record(waypoints: [Point]) -> List<Sample> { record_path(path_through(waypoints)) }

pub fn record_path(path: [Point]) -> List<Sample> {
  List.filled_by(path.size, at => Sample { seconds: F64(at), point: path[at] })
}

// Records a walk through the waypoints, with a fix every 5 m or so, and every 4 seconds.
pub fn stroll(waypoints: [Point]) -> List<Sample> {
  var samples: List<Sample> = [Sample { seconds: 0, point: waypoints[0] }]
  for side in plane.sides(waypoints)[..waypoints.size - 1] {
    steps = (side.length() / 5).round().to_int() else panic("a test's walk is short")
    for step in 1..=steps {
      point = plane.between(side.start, side.end, F64(step) / F64(steps))
      samples.push(Sample { seconds: F64(4 * samples.size), point })
    }
  }

  samples
}

// The agent walks the path's short steps, and rides the long ones at 8 m a second.
pub fn record_ride(path: [Point]) -> List<Sample> {
  var samples = record_path(path)
  for at in 1..path.size {
    seconds = max(plane.distance(path[at - 1], path[at]) / 8, 1)
    samples[at].seconds = samples[at - 1].seconds + seconds
  }

  samples
}

// Adds a GPS's errors: a slow drift with this standard deviation, and jitter of a third as much.
pub fn with_noise(samples: [Sample], seed: Int, meters: F64) -> List<Sample> {
  var rng = random.new(seed), drift = normal(edit rng, meters), noisy = List<Sample>()
  for sample in samples {
    drift = drift.times(0.99).plus(normal(edit rng, meters * 0.14))
    point = sample.point.plus(drift).plus(normal(edit rng, meters / 3))
    noisy.push(Sample { ..sample, point })
  }

  noisy
}

fn normal(edit rng: random.Rng, deviation: F64) -> Point {
  Point { x: rng.normal(), y: rng.normal() }.times(deviation)
}

// The signal is lost for `size` fixes.
pub fn with_hole(samples: [Sample], at: Size, size: Size) -> List<Sample> {
  samples[..at] + samples[at + size..]
}

// A walk near Nakuru, on this day of 2026. Unless it's given a name, it's named after its day.
pub fn walk_of(
  farmer: Str,
  day: Int,
  samples: [Sample],
  name: Str? = none,
  accuracy: F64? = none,
) -> Walk {
  started = Moment.from_seconds(1_767_254_400 + (day - 1) * 86_400)
  fixes = samples.map(sample => Fix {
    time: started + Duration.from_ms((sample.seconds * 1000).to_int() else panic("it's finite")),
    position: nakuru().position(sample.point) else panic("a test's walk is near Nakuru"),
    accuracy,
  })

  id = WalkId { farmer, name: name else "w{day}", walked_at: figures.timestamp(started) }
  Walk { id, started, fixes }
}

pub const usual_rules = Rules {
  max_corners: 12,
  max_gap: 15,
  tolerance: 3,
  min_area: 200,
  max_accuracy: 20,
  max_drift: 8,
  decimals: 7,
}

// The survey of a flawless walk around these corners. The walk is named after its day.
pub fn survey_of(farmer: Str, day: Int, corners: [Point]) -> Survey {
  :surveyed(found) = survey.survey_walk(
    walk_of(farmer, day, record(laps(corners, 1)), name: "{day}"),
    usual_rules,
  ) else panic("a flawless walk is accepted")
  found
}
