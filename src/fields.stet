// Recognizes repeat surveys of one field.
import ./earth { Position }
import ./outline { Outline }
import ./survey { Rejection, Survey }
import ./tracks { WalkId }

// A farmer's fields are numbered in the order they were first walked.
pub type Field { pub readonly farmer: Text, number: Int, pub readonly surveys: List<Survey> }
  claim @surveys.size > 0

  // The last survey is the one that's exported, and none is newer.
  claim is_oldest_first(@surveys)
  claim every survey in @surveys { survey.started <= @surveys[@surveys.size - 1].started }

  // Fields of different farmers are never merged.
  claim every survey in @surveys { survey.walk.farmer == @farmer }

pub fn Field.id(self) -> Text { "{@farmer}-{@number}" }

// This is the survey whose outline is exported.
pub fn Field.latest(self) -> read Survey { @surveys[@surveys.size - 1] }

pub fn Field.previous(self) -> read Survey? { @surveys.get(@surveys.size - 2) }

// Two surveys are of one field if they share more than this much of the larger one. It's over a
// half, so that neither half of a field that has been split is taken for the whole.
const same_field_share = 0.6

pub spec fn is_oldest_first(surveys: [Survey]) -> Bool {
  every i in 1..surveys.size { surveys[i - 1].started <= surveys[i].started }
}

pub fn gather(surveys: [Survey]) -> List<Field> {
  proved require is_oldest_first(surveys)
  claim result.sum(field => field.surveys.size) == surveys.size
  claim every survey in surveys { result.any(field => holds(field, survey)) }
  claim every id: WalkId {
    times_surveyed(result, id) == surveys.count(survey => survey.walk == id)
  }

  // A field holds nothing but these surveys, as they were.
  claim every field in result {
    every held in field.surveys { surveys.any(survey => identical(survey, held)) }
  }

  var fields = List<Field>(), by_farmer = Map<Text, List<Size>>()
  for done, survey in surveys {
    invariant every id: WalkId {
      times_surveyed(fields, id) == surveys[..done].count(earlier => earlier.walk == id)
    }

    invariant every farmer, indexes in by_farmer {
      every at in indexes { at < fields.size and fields[at].farmer == farmer }
    }

    invariant every field in fields {
      done > 0 and field.surveys[field.surveys.size - 1].started <= surveys[done - 1].started
    }

    edit own = by_farmer.get_or_insert(survey.walk.farmer, [])
    if best_match(fields, own, survey) is some(at) {
      fields[at].add(survey)
    } else {
      own.push(fields.size)
      fields.push(Field { farmer: survey.walk.farmer, number: own.size, surveys: [survey] })
    }
  }

  fields
}

pub spec fn times_surveyed(fields: [Field], id: WalkId) -> Int {
  fields.sum(field => field.surveys.count(survey => survey.walk == id))
}

spec fn holds(field: Field, survey: Survey) -> Bool {
  field.surveys.any(held => held.walk == survey.walk)
}

fn Field.add(edit self, survey: Survey) {
  proved require survey.walk.farmer == @farmer
  proved require @surveys[@surveys.size - 1].started <= survey.started

  @surveys.push(survey)
}

fn best_match(fields: [Field], candidates: [Size], survey: Survey) -> Size? {
  claim if result is some(at) { candidates.has(at) }

  best = try candidates.max_by(at => likeness(fields[at].latest(), survey))
  if likeness(fields[best].latest(), survey) > same_field_share { best } else { none }
}

fn likeness(a: Survey, b: Survey) -> F64 {
  earth.shared_area(a.outline.corners, b.outline.corners) / max(a.outline.area(), b.outline.area())
}

// Later surveys make up for a rejected walk if they cover this much of its ground.
const redone_share = 0.7

// Tests whether the same farmer's plots have been surveyed since, so that nobody needs to go back.
pub fn is_redone(rejection: Rejection, fields: [Field]) -> Bool {
  claim if result {
    any field in fields {
      field.farmer == rejection.walk.farmer and field.latest().started > rejection.started
    }
  }

  later = fields
    .filter(
      field => field.farmer == rejection.walk.farmer and field.latest().started > rejection.started
    )
    .map(field => field.latest().outline)
  if later.is_empty() or rejection.ground.is_empty() { return false }
  rejection.ground.all(ring => covered_area(ring, later) >= redone_share * earth.area(ring))
}

// Returns how much of the ring the outlines cover. Where they overlap, it errs on the low side.
fn covered_area(ring: [Position], outlines: [Outline]) -> F64 {
  parts = outlines
    .map(shape => (earth.shared_area(shape.corners, ring), shape))
    .filter(part => part.0 > 0)
    .sorted_by(part => -part.0)

  var covered = 0.0
  for at, (area, shape) in parts {
    counted = parts[..at].sum(larger => earth.shared_area(larger.1.corners, shape.corners))
    covered += max(area - counted, 0)
  }

  covered
}
