// Reads recorded walks from CSV, which has one row for each fix.
import csv
import time
import unicode
import ./earth { Position }

// `accuracy` is the phone's own estimate of its error, in meters.
pub data Fix { time: Moment, position: Position, accuracy: F64? = none }

// A walk's name only has to be unique for its farmer.
pub data WalkId { farmer: Text, name: Text }

// The fixes are in order of time.
pub data Walk { id: WalkId, started: Moment, fixes: List<Fix> }

pub data BadTrack { line: Int, problem: Text }

// Collects the rows of any number of files, in any order.
pub type Tracks { walks: Map<WalkId, Walk> = Map() }
  claim every id, walk in @walks { walk.id == id }

pub fn Tracks.new() -> Tracks { Tracks {} }

pub fn Tracks.add_csv(edit self, text: Str) {
  claim every id, _ in old @walks { @walks.has(id) }

  {
    var reader = csv.named_reader(text, ',')
    reader.rename_columns(standard_column_name)
    columns = Columns.find(reader.names)
    while reader.next() {
      @add_row(Row { cells: reader.row, line: reader.line }, columns)
    }
  } catch csv.ParseError(e) {
    fail BadTrack { line: e.line, problem: "{e.kind.message()}" }
  }
}

// Returns the walks, oldest first.
pub fn Tracks.into_walks(take self) -> List<Walk> {
  claim result.size == (old @walks).size
  claim every id, _ in old @walks { result.any(walk => walk.id == id) }
  claim every i in 1..result.size { result[i - 1].started <= result[i].started }

  var walks = @walks.values()
  for edit walk in walks { walk.fixes.sort_by(fix => fix.time) }
  walks.sort_by(walk => (walk.started, walk.id.farmer[..], walk.id.name[..]))
  walks
}

fn Tracks.add_row(edit self, row: Row, columns: Columns) {
  // A row's walk is kept even if the row has no fix, and so is every walk before it.
  claim if succeeds {
    any id, _ in @walks {
      id.farmer == row.cell(columns.farmer) and id.name == row.cell(columns.walk)
    }
  }

  claim every id, _ in old @walks { @walks.has(id) }

  id = WalkId { farmer: row.name(columns.farmer, "farmer"), name: row.name(columns.walk, "walk") }
  moment = time.parse(row.cell(columns.time))
    else fail row.error("the time has to look like 2026-03-14T09:30:00+03:00")
  edit walk = @walks.get_or_insert_by(id, () => Walk { id, started: moment, fixes: [] })
  walk.started = min(walk.started, moment)
  if row.position(columns) is some(position) {
    walk.fixes.push(Fix { time: moment, position, accuracy: row.accuracy(columns) })
  }
}

data Columns {
  farmer: Size,
  walk: Size,
  time: Size,
  latitude: Size,
  longitude: Size,
  accuracy: Size?,
}

fn standard_column_name(heading: Str) -> Text {
  name = heading.trim().lower_ascii()
  match name {
    "lat" => "latitude"
    "lon" | "lng" => "longitude"
    else => name
  }
}

fn Columns.find(names: [Text]) -> Columns {
  Columns {
    farmer: required_column(names, "farmer"),
    walk: required_column(names, "walk"),
    time: required_column(names, "time"),
    latitude: required_column(names, "latitude"),
    longitude: required_column(names, "longitude"),
    accuracy: names.find_where(name => name == "accuracy"),
  }
}

fn required_column(names: [Text], wanted: Str) -> Size {
  names.find_where(name => name == wanted)
    else fail BadTrack { line: 1, problem: "there's no column named {wanted}" }
}

data Row { cells: [Text], line: Int }

fn Row.error(self, problem: Str) -> BadTrack { BadTrack { line: @line, problem } }

fn Row.cell(self, column: Size) -> Str { unicode.trim(@cells[column]) }

fn Row.name(self, column: Size, heading: Str) -> Text {
  if @cell(column).is_empty() { fail @error("the {heading} is blank") }
  @cell(column)
}

// Returns none for a row with no coordinates, which a phone writes when it has no signal.
fn Row.position(self, columns: Columns) -> Position? {
  (longitude, latitude) = (@cell(columns.longitude), @cell(columns.latitude))
  if longitude.is_empty() and latitude.is_empty() { return none }
  position = parse_position(longitude, latitude)
    else fail @error("the latitude has to be from -90 to 90, and the longitude from -180 to 180")
  position
}

fn parse_position(longitude: Str, latitude: Str) -> Position? {
  Position.from_degrees(try longitude.to_float(), try latitude.to_float())
}

fn Row.accuracy(self, columns: Columns) -> F64? {
  text = @cell(try columns.accuracy)
  if text.is_empty() { return none }
  if text.to_float() is some(meters) and meters >= 0 { return meters }
  fail @error("the accuracy has to be a number of meters, or blank")
}
