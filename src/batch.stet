// Takes all of the walks to the results that are reported.
import ./fields { Field }
import ./overlaps { Overlap }
import ./survey { Rejection, Rules, Survey }
import ./tracks { Walk }

// The overlaps refer to `fields` by index.
pub data Results { fields: List<Field>, overlaps: List<Overlap>, rejections: List<Rejection> }

// The walks have to be oldest first.
pub fn process(walks: [Walk], rules: Rules) -> Results {
  // No walk disappears, or is counted twice.
  claim result.fields.sum(field => field.surveys.size) + result.rejections.size == walks.size

  var surveys = List<Survey>(), rejections = List<Rejection>()
  for walk in walks {
    match survey.survey_walk(walk, rules) {
      :surveyed(found) => surveys.push(found)
      :rejected(rejection) => rejections.push(rejection)
    }
  }

  gathered = fields.gather(surveys)
  found = overlaps.find_overlaps(gathered.map(field => field.latest().outline))
  Results { fields: gathered, overlaps: found, rejections }
}
