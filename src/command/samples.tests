// The walks and the checks that the tests of several subjects use.
import ../figures
import ../phone { record, walk_of, with_hole }
import ../plane { Point }
import ../shapes { around, points }
import ../tracks { Walk }
import ./runs { Summary, are_near, sheet, with_run }

// Amina's field is walked twice and overlaps Otieno's. The walk around Wanjiru's has a 30 m gap.
pub fn village() -> List<Walk> {
  [
    walk_of("amina", 1, record(around(0, 0, 50, 40))),
    walk_of("otieno", 2, record(around(50, 0, 90, 40))),
    walk_of("amina", 3, record(around(0, 0, 55, 40))),
    walk_of("wanjiru", 4, with_hole(record(around(0, 100, 50, 150)), 11, 29)),
  ]
}

pub const village_geojson: Str = embed "../../test/expected/fields.geojson"

// From the road, across a field of 4,000 square meters, and once around it.
pub fn across_and_around() -> List<Point> {
  points([(40, 90), (40, 0), (80, 0), (80, 50), (0, 50), (0, 0), (40, 0)])
}

pub fn has_whole_field() -> Bool {
  surveys = sheet("surveys.csv").of("amina")
  surveys.column("corners").all(corners => corners == "4")
    and are_near(surveys.column("outline_area_m2"), 4000, 2)
}

// Expects that the walk is sent back for a gap of this many meters, whose middle is at this place.
pub fn expect_gap(walk: Walk, meters: F64, middle: Point) {
  place = shapes.nakuru().position(middle) else panic("a test's walk is near Nakuru")
  with_run([walk], Summary { to_walk_again: 1 }, () => {
    sent_back = sheet("walk-again.csv").of("amina")
    expect sent_back.column("reason") == ["gap"]
    expect are_near(sent_back.column("gap_m"), meters, 1)
    expect sent_back.column("gap_latitude") == ["{figures.degrees(place.latitude)}"]
    expect sent_back.column("gap_longitude") == ["{figures.degrees(place.longitude)}"]
  })
}

pub fn expect_overlap_of_whole_field() {
  expect has_whole_field()
    and are_near(sheet("overlaps.csv").of("amina").column("overlap_m2"), 400, 5)
}
