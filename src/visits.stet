// Makes the short list of where to send someone.
import ./batch { Results }
import ./changes { Change }
import ./depth { Ground }
import ./earth
import ./fields { Field }
import ./figures { Tenths, tenths }
import ./overlaps { Overlap }
import ./survey { Survey }

// The list is in this order.
pub type Group = disputes | duplicates | changed | unsure

pub table Reason | kind: Str   | group: Group | advice: Str {
  dispute        | "dispute"   | :disputes    | "Meet both farmers here, and agree on the boundary."
  duplicate      | "duplicate" | :duplicates  | "Ask the farmer which outline has this ground."
  grown          | "grown"     | :changed     | "Ask the farmer whether this ground was added."
  shrunk         | "shrunk"    | :changed     | "Ask the farmer whether this ground was given up."
  moved          | "moved"     | :changed     | "Check with the farmer where the boundary runs now."
  rough          | "unsure"    | :unsure      | "An outline is rough. Run again with more corners."
  rough_rounded  | "unsure"    | :unsure      | "An outline is rough. Run again with more corners or more decimals."
  poor_signal    | "unsure"    | :unsure      | "GPS error may explain it. Walk with a better signal."
}

// A change has no other field or farmer. `deepest` gives the depth and the place.
pub data Visit {
  reason: Reason,
  field: Text,
  farmer: Text,
  other_field: Text = "",
  other_farmer: Text = "",
  area: Tenths,
  deepest: Ground,
}

pub fn to_visit(results: Results) -> List<Visit> {
  claim every overlap in results.overlaps {
    if overlap.ground.is_deeper_than(results.max_drift) {
      any visit in result {
        is_between(visit, results.fields[overlap.first], results.fields[overlap.second])
      }
    }
  }

  claim every at, field in results.fields {
    if results.has_changed(at) {
      any visit in result { is_change_of(visit, field) }
    }
  }

  var visits = List<Visit>()
  for overlap in results.overlaps {
    if visit_for_overlap(results, overlap) is some(visit) { visits.push(visit) }
  }

  for at, field in results.fields {
    invariant every done in 0..at {
      if results.has_changed(done) {
        any visit in visits { is_change_of(visit, results.fields[done]) }
      }
    }

    change = results.histories[at].last() else continue
    if visit_for_change(field, change) is some(visit) { visits.push(visit) }
  }

  visits.sort_by(visit => {
    (Int(visit.reason.group), -visit.area.units, visit.field[..], visit.other_field[..])
  })

  visits
}

pub spec fn is_between(visit: Visit, a: Field, b: Field) -> Bool {
  visit.field == a.id() and visit.other_field == b.id()
}

pub spec fn is_change_of(visit: Visit, field: Field) -> Bool {
  visit.field == field.id() and visit.other_field == ""
}

fn visit_for_overlap(results: Results, overlap: Overlap) -> Visit? {
  (a, b) = (results.fields[overlap.first], results.fields[overlap.second])
  reason: Reason = match results.kind_of(overlap) {
    :drift => return none
    :unsure => why_unsure(a.latest(), b.latest())
    :duplicate => :duplicate
    :dispute => :dispute
  }

  Visit {
    reason,
    field: a.id(),
    farmer: a.farmer,
    other_field: b.id(),
    other_farmer: b.farmer,
    area: tenths(overlap.area),
    deepest: overlap.ground,
  }
}

// The change is that of the field's newest survey.
fn visit_for_change(field: Field, change: Change) -> Visit? {
  reason: Reason = match change.kind {
    :same => return none
    :unsure => why_unsure(field.surveys[change.baseline], field.latest())
    :grown => :grown
    :shrunk => :shrunk
    :moved => :moved
  }

  Visit {
    reason,
    field: field.id(),
    farmer: field.farmer,
    area: tenths(change.gained.area) + tenths(change.lost.area),
    deepest: change.deeper_ground(),
  }
}

// Roughness goes first, since running again takes no walk.
fn why_unsure(a: Survey, b: Survey) -> Reason {
  if not a.is_rough and not b.is_rough { return :poor_signal }
  if a.outline.decimals < earth.all_decimals { :rough_rounded } else { :rough }
}
