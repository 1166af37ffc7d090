// Writes the CSV lists that people read in a spreadsheet.
import csv
import ./batch { Results }
import ./changes { Change }
import ./fields { Field }
import ./figures { percent, percent_change, tenths }
import ./overlaps { Overlap }
import ./survey { Rejection, Rules }
import ./tracks { Walk, WalkId }
import ./visits { Visit }

// One row for each usable walk, with its changes in area and since its baseline.
pub fn surveys(results: Results) -> Text {
  sheet(
    "field,farmer,walk,walked_at,exported,walked_area_m2,outline_area_m2,simplifying_change_pct,"
      + "change_since_previous_pct,corners,max_shift_m,rough,dropped_fixes,accuracy_m,"
      + "baseline_walked_at,gained_m2,lost_m2,change_depth_m,change",
    survey_rows(results),
  )
}

fn survey_rows(results: Results) -> List<List<Text>> {
  claim every id: WalkId {
    result.count(row => names(row, 1, id)) == fields.times_surveyed(results.fields, id)
  }

  var rows = List<List<Text>>()
  for index, field in results.fields {
    for at in 0..field.surveys.size {
      rows.push(survey_row(field, at, results.histories[index].get(at - 1)))
    }
  }

  rows
}

// The row has the walk's farmer in this column, and its name and time in the next two.
spec fn names(row: [Text], column: Size, id: WalkId) -> Bool {
  row.size > column + 2
    and row[column] == id.farmer
    and row[column + 1] == id.name
    and row[column + 2] == id.walked_at
}

fn survey_row(field: Field, at: Size, since_baseline: Change?) -> List<Text> {
  claim every id: WalkId { names(result, 1, id) == (field.surveys[at].walk == id) }
  claim result.size == 19
  claim if since_baseline is some(change) { result[18] == change.kind.name }

  this = field.surveys[at]
  area = this.outline.area()
  change = if at == 0 {
    ""
  } else {
    "{percent_change(field.surveys[at - 1].outline.area(), area)}"
  }

  [
    field.id(),
    field.farmer,
    this.walk.name,
    this.walk.walked_at,
    yes_or_no(at == field.surveys.size - 1),
    "{tenths(this.walked_area)}",
    "{tenths(area)}",
    "{percent_change(this.walked_area, area)}",
    change,
    "{this.outline.corners.size}",
    "{tenths(this.shift)}",
    yes_or_no(this.is_rough),
    "{this.dropped_fixes}",
    this.accuracy.to_fixed(1),  // A phone's figure may be too large for Tenths.
  ] + change_cells(field, since_baseline)
}

fn change_cells(field: Field, since_baseline: Change?) -> List<Text> {
  change = since_baseline else return ["", "", "", "", ""]
  [
    field.surveys[change.baseline].walk.walked_at,
    "{tenths(change.gained.area)}",
    "{tenths(change.lost.area)}",
    "{change.deeper_ground().depth}",
    change.kind.name,
  ]
}

// The largest come first, since neighbors' outlines nearly always overlap by a sliver.
pub fn overlaps(results: Results) -> Text {
  sheet(
    "field_a,farmer_a,field_b,farmer_b,same_farmer,overlap_m2,pct_of_a,pct_of_b,depth_m,kind",
    overlap_rows(results),
  )
}

fn overlap_rows(results: Results) -> List<List<Text>> {
  claim result.size == results.overlaps.size
  claim every second in 0..results.fields.size {
    every first in 0..second {
      if batch.overlap(results.fields[first], results.fields[second]) {
        any row in result {
          names_both(row, results.fields[first], results.fields[second])
        }
      }
    }
  }

  results.overlaps.sorted_by(overlap => -overlap.area).map(overlap => overlap_row(results, overlap))
}

spec fn names_both(row: [Text], a: Field, b: Field) -> Bool {
  row.size >= 4
    and row[0] == a.id()
    and row[1] == a.farmer
    and row[2] == b.id()
    and row[3] == b.farmer
}

fn overlap_row(results: Results, overlap: Overlap) -> List<Text> {
  claim names_both(result, results.fields[overlap.first], results.fields[overlap.second])
  claim result.size == 10
  claim if overlap.ground.is_deeper_than(results.max_drift) { result[9] != "drift" }

  a = results.fields[overlap.first]
  b = results.fields[overlap.second]
  [
    a.id(),
    a.farmer,
    b.id(),
    b.farmer,
    yes_or_no(a.farmer == b.farmer),
    "{tenths(overlap.area)}",
    "{percent(overlap.area, a.latest().outline.area())}",
    "{percent(overlap.area, b.latest().outline.area())}",
    "{overlap.ground.depth}",
    results.kind_of(overlap).name,
  ]
}

// One row for each overlap or change that drift doesn't explain, with the most pressing first.
pub fn to_visit(results: Results) -> Text {
  sheet(
    "kind,field,farmer,other_field,other_farmer,area_m2,depth_m,latitude,longitude,advice",
    visit_rows(results),
  )
}

fn visit_rows(results: Results) -> List<List<Text>> {
  // No overlap or change that's deeper than drift is left off the list.
  claim every second in 0..results.fields.size {
    every first in 0..second {
      if results.overlap_deeply(first, second) {
        any row in result {
          sends_to(row, results.fields[first].id(), results.fields[second].id())
        }
      }
    }
  }

  claim every at, field in results.fields {
    if results.has_changed(at) {
      any row in result { sends_to(row, field.id(), "") }
    }
  }

  visits.to_visit(results).map(visit => visit_row(visit))
}

spec fn sends_to(row: [Text], field: Str, other_field: Str) -> Bool {
  row.size > 3 and row[1] == field and row[3] == other_field
}

fn visit_row(visit: Visit) -> List<Text> {
  claim sends_to(result, visit.field, visit.other_field)
  claim result[0] != "drift" and result[0] != "same"

  [
    visit.reason.kind,
    visit.field,
    visit.farmer,
    visit.other_field,
    visit.other_farmer,
    "{visit.area}",
    "{visit.deepest.depth}",
    visit.deepest.place.map(place => "{figures.degrees(place.latitude)}") else "",
    visit.deepest.place.map(place => "{figures.degrees(place.longitude)}") else "",
    visit.reason.advice,
  ]
}

// Walks that have been redone come last, so that every walk is still accounted for.
pub fn walk_again(results: Results) -> Text {
  sheet(
    "farmer,walk,walked_at,redone,reason,gap_m,gap_latitude,gap_longitude,advice",
    rejection_rows(results),
  )
}

fn rejection_rows(results: Results) -> List<List<Text>> {
  claim every id: WalkId {
    result.count(row => names(row, 0, id))
      == batch.times_rejected(results.to_walk_again, id) + batch.times_rejected(results.redone, id)
  }

  results.to_walk_again.map(rejection => rejection_row(rejection, is_redone: false))
    + results.redone.map(rejection => rejection_row(rejection, is_redone: true))
}

fn rejection_row(rejection: Rejection, is_redone: Bool) -> List<Text> {
  claim every id: WalkId { names(result, 0, id) == (rejection.walk == id) }
  claim result.size > 4 and result[4] == rejection.reason.name

  [
    rejection.walk.farmer,
    rejection.walk.name,
    rejection.walk.walked_at,
    yes_or_no(is_redone),
    rejection.reason.name,
    rejection.hole.map(hole => "{tenths(hole.meters)}") else "",
    rejection.hole.map(hole => "{figures.degrees(hole.middle.latitude)}") else "",
    rejection.hole.map(hole => "{figures.degrees(hole.middle.longitude)}") else "",
    if is_redone { "" } else { rejection.reason.advice },
  ]
}

// No walk disappears: between them, the two lists name each walk once, and name no other.
pub proof fn each_walk_has_a_row(walks: [Walk], rules: Rules, id: WalkId) {
  require tracks.is_oldest_first(walks)
  claim if batch.process(walks, rules) returns results {
    if survey_rows(results) returns used {
      if rejection_rows(results) returns unused {
        used.count(row => names(row, 1, id)) + unused.count(row => names(row, 0, id))
          == walks.count(walk => walk.id == id)
      }
    }
  }
}

fn yes_or_no(answer: Bool) -> Text {
  if answer { "yes" } else { "no" }
}

// Without the byte-order mark, Excel garbles names such as Wanjirũ.
fn sheet(header: Str, rows: [List<Text>]) -> Text {
  var writer = csv.Writer.for_people(',', line_ending: :lf)
  for row in rows { writer.write_row(row) }
  "\u{feff}{header}\n{writer.take_text()}"
}
