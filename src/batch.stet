// Takes all of the walks to the results that are reported.
import ./fields { Field }
import ./overlaps { Overlap }
import ./survey { Rejection, Rules, Survey }
import ./tracks { Walk }

// The overlaps refer to `fields` by index. A rejected walk is in `redone` if a later one has made
// up for it, and otherwise in `to_walk_again`.
pub data Results {
  fields: List<Field>,
  overlaps: List<Overlap>,
  to_walk_again: List<Rejection>,
  redone: List<Rejection>,
}

// The walks have to be oldest first.
pub fn process(walks: [Walk], rules: Rules) -> Results {
  // No walk disappears, or is counted twice.
  claim result.fields.sum(field => field.surveys.size)
      + result.to_walk_again.size
      + result.redone.size
    == walks.size

  var surveys = List<Survey>(), rejections = List<Rejection>()
  for at, walk in walks {
    invariant surveys.size + rejections.size == at

    match survey.survey_walk(walk, rules) {
      :surveyed(found) => surveys.push(found)
      :rejected(rejection) => rejections.push(rejection)
    }
  }

  gathered = fields.gather(surveys)
  found = overlaps.find_overlaps(gathered.map(field => field.latest().outline))
  var to_walk_again = List<Rejection>(), redone = List<Rejection>()
  for at, rejection in rejections {
    invariant to_walk_again.size + redone.size == at

    if fields.is_redone(rejection, gathered) {
      redone.push(rejection)
    } else {
      to_walk_again.push(rejection)
    }
  }

  Results { fields: gathered, overlaps: found, to_walk_again, redone }
}
