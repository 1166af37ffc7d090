// Compares each later survey of a field with its baseline.
import ./depth { Ground }
import ./doubt
import ./survey { Survey }

pub type Kind = same | unsure | grown | shrunk | moved

// `baseline` is an index of the field's surveys.
pub data Change { baseline: Size, gained: Ground, lost: Ground, kind: Kind }

pub fn Change.deeper_ground(self) -> Ground {
  if @gained.depth >= @lost.depth { @gained } else { @lost }
}

// Returns a change for each survey after the first. So that a hedge can't creep unnoticed, the
// baseline isn't just the survey before.
pub fn history(surveys: [Survey], max_drift: F64) -> List<Change> {
  require not surveys.is_empty()
  claim is_history(result, surveys, max_drift)

  var changes = List<Change>(), baseline: Size = 0
  for at in 1..surveys.size {
    invariant changes.size == at - 1 and baseline < at
    invariant is_history(changes, surveys[..at], max_drift)
    invariant baseline == baseline_after(changes, surveys, at - 1)

    (earlier, later) = (surveys[baseline], surveys[at])
    gained = depth.measure(later.outline, earlier.outline, :only_first)
    lost = depth.measure(earlier.outline, later.outline, :only_first)
    kind = kind_of(gained, lost, earlier, later, max_drift)
    changes.push(Change { baseline, gained, lost, kind })
    if replaces_baseline(kind, earlier, later) { baseline = at }
  }

  changes
}

pub spec fn is_history(changes: [Change], surveys: [Survey], max_drift: F64) -> Bool {
  changes.size == surveys.size - 1
    and (every at, change in changes { change.baseline <= at })
    and every at, change in changes {
      change.baseline == baseline_after(changes, surveys, at)
        and (change.kind is :same) != differs(surveys[change.baseline], surveys[at + 1], max_drift)
    }
}

// Returns the baseline once there have been this many changes.
spec fn baseline_after(changes: [Change], surveys: [Survey], count: Int) -> Int {
  if count == 0 { return 0 }
  last = changes[count - 1]
  is_better = last.kind is :unsure and surveys[count].accuracy < surveys[last.baseline].accuracy
  if last.kind is :grown | :shrunk | :moved or is_better { count } else { last.baseline }
}

// One of the two has ground that the other hasn't, and it's deeper than `max_drift`.
pub spec fn differs(a: Survey, b: Survey, max_drift: F64) -> Bool {
  depth.measure(a.outline, b.outline, :only_first).is_deeper_than(max_drift)
    or depth.measure(b.outline, a.outline, :only_first).is_deeper_than(max_drift)
}

fn kind_of(gained: Ground, lost: Ground, earlier: Survey, later: Survey, max_drift: F64) -> Kind {
  if not gained.is_deeper_than(max_drift) and not lost.is_deeper_than(max_drift) { return :same }
  match (counts(gained, earlier, later, max_drift), counts(lost, earlier, later, max_drift)) {
    (true, true) => :moved
    (true, false) => :grown
    (false, true) => :shrunk
    (false, false) => :unsure
  }
}

fn counts(ground: Ground, earlier: Survey, later: Survey, max_drift: F64) -> Bool {
  ground.is_deeper_than(max_drift) and not doubt.is_in_doubt(ground, earlier, later)
}

fn replaces_baseline(kind: Kind, baseline: Survey, later: Survey) -> Bool {
  match kind {
    :same => false
    :unsure => later.accuracy < baseline.accuracy
    :grown | :shrunk | :moved => true
  }
}
