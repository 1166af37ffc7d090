import ./phone { survey_of }
import ./shapes { rectangle }

fn summary(surveys: [Survey]) -> List<Text> {
  gather(surveys).map(field => "{field.id()}: {field.surveys.map(s => s.walk.name).join(" ")}")
}

fn plot(farmer: Str, day: Int, west: F64, width: F64 = 40) -> Survey {
  survey_of(farmer, day, rectangle(west, 0, width, 40))
}

test "a repeat survey joins its field, and becomes its outline" {
  surveys = [plot("amina", 1, 0), plot("amina", 2, 40), plot("amina", 3, 4), plot("amina", 4, 37)]
  expect summary(surveys) == ["amina-1: 1 3", "amina-2: 2 4"]

  fields = gather(surveys[..3])
  expect fields[0].latest().walk.name == "3" and fields[0].previous()?.walk.name == "1"
  expect fields[1].previous() is none
}

test "the same ground under two farmers is two fields" {
  expect summary([plot("amina", 1, 0), plot("otieno", 2, 0), plot("amina", 3, 0)])
    == ["amina-1: 1 3", "otieno-1: 2"]
}

test "half of a field isn't a repeat of the whole, in either order" {
  expect summary([plot("amina", 1, 0, 80), plot("amina", 2, 0)]) == ["amina-1: 1", "amina-2: 2"]
  expect summary([plot("amina", 1, 0), plot("amina", 2, 0, 80)]) == ["amina-1: 1", "amina-2: 2"]
}

test "a survey that's like two fields joins the one that it's most like" {
  expect summary([plot("amina", 1, 0), plot("amina", 2, 22), plot("amina", 3, 14)])
    == ["amina-1: 1", "amina-2: 2 3"]
}
