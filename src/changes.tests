import ./phone { survey_of }
import ./shapes { outline_of, rectangle }

// Each plot has its west and east hedges, and its accuracy. Returns each change and its baseline.
fn story(plots: [(F64, F64, F64)]) -> Text {
  surveys = plots.map(((west, east, accuracy)) => {
    Survey { ..survey_of("amina", 1, rectangle(west, 0, east - west, 50)), accuracy }
  })

  history(surveys, 8).map(change => "{change.kind.name} {change.baseline}").join(", ")
}

test "a change is named for the ground that counts" {
  expect story([(0, 80, 0)]) == ""
  expect story([(0, 80, 0), (7, 87, 0)]) == "same 0"
  expect story([(0, 80, 0), (7, 89, 0)]) == "grown 0"
  expect story([(0, 80, 0), (9, 87, 0)]) == "shrunk 0"
  expect story([(0, 80, 0), (9, 89, 0)]) == "moved 0"
}

test "ground that's in doubt doesn't count" {
  expect story([(0, 80, 5), (7, 87, 5)]) == "same 0"
  expect story([(0, 80, 5), (9, 87, 5)]) == "unsure 0"
  expect story([(0, 80, 5), (0, 89, 5)]) == "unsure 0"
  expect story([(0, 80, 5), (9, 91, 5)]) == "grown 0"
}

test "a hedge can't creep unnoticed, and is then watched from its new place" {
  expect story([(0, 80, 0), (0, 85, 0), (0, 90, 0), (0, 95, 0), (0, 80, 0)])
    == "same 0, grown 0, same 2, shrunk 2"
}

test "an unsure survey only becomes the baseline if it's more accurate" {
  expect story([(0, 80, 3), (0, 68, 12), (0, 68, 3)]) == "unsure 0, shrunk 0"
  expect story([(0, 80, 7), (0, 68, 7), (0, 68, 3)]) == "unsure 0, shrunk 0"
  expect story([(0, 80, 12), (0, 68, 3), (0, 68, 3)]) == "unsure 0, same 1"
  expect story([(0, 80, 12), (0, 78, 3), (0, 78, 3)]) == "same 0, same 0"
}

// The plots differ only in these two hedges, which are 3 m apart for each step.
type Step = Int where 0 <= it <= 7
type Accuracy = Int where 0 <= it <= 4
data Plot { west: Step, east: Step, accuracy: Accuracy, is_rough: Bool }
type Plots = List<Plot> where it.size > 0

test "the changes are those that a plain model reads off the hedges" (plots: Plots) {
  sound = survey_of("amina", 1, rectangle(0, 0, 40, 40))
  surveys = plots.map(plot => Survey {
    ..sound,
    outline: outline_of(
      rectangle(F64(3 * plot.west), 0, F64(60 + 3 * (plot.east - plot.west)), 50)
    ),
    accuracy: F64(3 * plot.accuracy) + 0.5,
    is_rough: plot.is_rough and plot.accuracy == 1,
  })

  changes = history(surveys, 8)
  expect changes.size == plots.size - 1
  var baseline = 0
  for at in 1..plots.size {
    (was, now) = (plots[baseline], plots[at])
    outward = [3 * (was.west - now.west), 3 * (now.east - was.east)]
    (gained, lost) = (max(max(outward[0], outward[1]), 0), max(-min(outward[0], outward[1]), 0))
    is_rough = surveys[baseline].is_rough or surveys[at].is_rough
    limit = if is_rough { 999 } else { max(8, 3 * (was.accuracy + now.accuracy) + 1) }
    var kind = if max(gained, lost) > 8 { "unsure" } else { "same" }
    if gained > limit { kind = "grown" }
    if lost > limit {
      kind = if gained > limit { "moved" } else { "shrunk" }
    }

    change = changes[at - 1]
    expect change.kind.name == kind and change.baseline == baseline
    expect 0 <= change.deeper_ground().depth.units - 10 * max(gained, lost) <= 3
    expect (change.gained.area - F64(outward.sum(meters => 50 * max(meters, 0)))).abs() < 2
    expect (change.lost.area - F64(outward.sum(meters => 50 * max(-meters, 0)))).abs() < 2
    if max(gained, lost) > limit or (kind == "unsure" and now.accuracy < was.accuracy) {
      baseline = at
    }
  }
}
