import ./figures { Tenths }
import ./phone { survey_of }
import ./shapes { rectangle }

fn ground(depth: Tenths) -> Ground { Ground { area: 100, depth, place: none } }

test "ground is in doubt up to exactly the two accuracies together" {
  sound = survey_of("amina", 1, rectangle(0, 0, 40, 40))
  for first in 0..=200 {
    for second in 0..=200 {
      a = Survey { ..sound, accuracy: F64(first) / 10 }
      b = Survey { ..sound, accuracy: F64(second) / 10 }
      expect is_in_doubt(ground(Tenths.units(first + second)), a, b)
      expect not is_in_doubt(ground(Tenths.units(first + second + 1)), a, b)
    }
  }
}

test "any ground is in doubt if either outline is rough" {
  sound = survey_of("amina", 1, rectangle(0, 0, 40, 40))
  rough = Survey { ..sound, is_rough: true }
  expect is_in_doubt(ground(500), sound, rough) and is_in_doubt(ground(500), rough, sound)
}
