// Compares each later survey of a field with its baseline.
import ./depth { Ground }
import ./doubt
import ./survey { Survey }

pub type Kind = same | unsure | grown | shrunk | moved

// `baseline` is an index of the field's surveys.
pub data Change { baseline: Size, gained: Ground, lost: Ground, kind: Kind }

pub fn Change.deeper_ground(self) -> Ground {
  if @gained.depth >= @lost.depth { @gained } else { @lost }
}

// Returns a change for each survey after the first. So that a hedge can't creep unnoticed, the
// baseline isn't just the survey before.
pub fn history(surveys: [Survey], max_drift: F64) -> List<Change> {
  var changes = List<Change>(), baseline: Size = 0
  for at in 1..surveys.size {
    (earlier, later) = (surveys[baseline], surveys[at])
    gained = depth.measure(later.outline, earlier.outline, :only_first)
    lost = depth.measure(earlier.outline, later.outline, :only_first)
    kind = kind_of(gained, lost, earlier, later, max_drift)
    changes.push(Change { baseline, gained, lost, kind })
    if replaces_baseline(kind, earlier, later) { baseline = at }
  }

  changes
}

fn kind_of(gained: Ground, lost: Ground, earlier: Survey, later: Survey, max_drift: F64) -> Kind {
  if not gained.is_deeper_than(max_drift) and not lost.is_deeper_than(max_drift) { return :same }
  match (counts(gained, earlier, later, max_drift), counts(lost, earlier, later, max_drift)) {
    (true, true) => :moved
    (true, false) => :grown
    (false, true) => :shrunk
    (false, false) => :unsure
  }
}

fn counts(ground: Ground, earlier: Survey, later: Survey, max_drift: F64) -> Bool {
  ground.is_deeper_than(max_drift) and not doubt.is_in_doubt(ground, earlier, later)
}

fn replaces_baseline(kind: Kind, baseline: Survey, later: Survey) -> Bool {
  match kind {
    :same => false
    :unsure => later.accuracy < baseline.accuracy
    :grown | :shrunk | :moved => true
  }
}
