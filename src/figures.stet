// Numbers and times, rounded as they appear in every report.
import time

pub type Degrees = Decimal(7)
pub type Tenths = Decimal(1)
pub type Acres = Decimal(3)

const square_meters_per_acre = 4046.8564224

// `units` is a Position's latitude or longitude.
pub fn degrees(units: Int) -> Degrees { Degrees.units(units) }

pub fn tenths(value: F64) -> Tenths {
  Tenths.from_float(value, :half_even) else panic("it measures something on the earth")
}

pub fn acres(square_meters: F64) -> Acres {
  Acres.from_float(square_meters / square_meters_per_acre, :half_even)
    else panic("it measures something on the earth")
}

pub fn percent(part: F64, whole: F64) -> Tenths { tenths(100 * part / whole) }
pub fn percent_change(from: F64, to: F64) -> Tenths { percent(to - from, from) }

// In UTC, to the second.
pub fn timestamp(moment: Moment) -> Text {
  time.format(Moment.from_seconds(moment.seconds())).replace(".000Z", "Z")
}

expect "{degrees(-3_000_001)} {acres(10_000)}" == "-0.3000001 2.471"
expect "{percent_change(200, 150)} {percent_change(200, 199.99)}" == "-25.0 0.0"
expect timestamp(Moment.from_ms(1500)) == "1970-01-01T00:00:01Z"
