// Reads recorded walks from CSV, which has one row for each fix.
import csv
import time
import unicode
import ./earth { Position }
import ./figures

// `accuracy` is the phone's own estimate of its error, in meters.
pub data Fix { time: Moment, position: Position, accuracy: F64? = none }

// A farmer may use a name again, so a walk is also known by when it began, as the lists give that.
pub data WalkId { farmer: Text, name: Text, walked_at: Text }

// The fixes are in order of time.
pub data Walk { id: WalkId, started: Moment, fixes: List<Fix> }

pub data BadTrack { line: Int, problem: Text }

// A row says that the phone was recording at its time, even if it has no fix.
data Entry { time: Moment, fix: Fix? }

data Label { farmer: Text, name: Text }

// Collects the rows of any number of files, in any order.
pub type Tracks { entries: Map<Label, List<Entry>> = Map() }

pub fn Tracks.new() -> Tracks { Tracks {} }

pub fn Tracks.add_csv(edit self, text: Str) {
  claim keeps_all(self, old self)

  {
    var reader = csv.named_reader(text, ',')
    reader.rename_columns(standard_column_name)
    columns = Columns.find(reader.names)
    while reader.next() {
      @add_row(Row { cells: reader.row, line: reader.line }, columns)
    }
  } catch csv.ParseError(e) {
    fail BadTrack { line: e.line, problem: "{e.kind.message()}" }
  }
}

spec fn keeps_all(later: Tracks, earlier: Tracks) -> Bool {
  every label, entries in earlier.entries {
    later.entries.has(label)
      and entries.size <= later.entries[label].size
      and identical(later.entries[label][..entries.size], entries)
  }
}

pub spec fn is_oldest_first(walks: [Walk]) -> Bool {
  every i in 1..walks.size { walks[i - 1].started <= walks[i].started }
}

pub fn Tracks.into_walks(take self) -> List<Walk> {
  // No row is left out, and no walk is given twice.
  claim every label: Label, started: Moment { times_given(result, label, started) <= 1 }

  claim every label, entries in old @entries {
    every entry in entries { result.any(walk => holds(walk, label, entry)) }
  }

  // Each walk is just as `Walk.of` made it, from rows with no break between them.
  claim every walk in result {
    any Walk.of(_, _) returned made { identical(made, walk) }
  }

  claim is_oldest_first(result)

  var walks = List<Walk>()
  for label, entries in @entries {
    invariant every other: Label, started: Moment {
      times_given(walks, other, started) <= if _rest.has(other) { 0 } else { 1 }
    }

    walks.extend(walks_of(label, entries))
  }

  walks.sort_by(walk => (walk.started, walk.id.farmer[..], walk.id.name[..]))
  walks
}

fn walks_of(label: Label, entries: [Entry]) -> List<Walk> {
  claim every entry in entries { result.any(walk => holds(walk, label, entry)) }
  claim every other: Label, started: Moment {
    times_given(result, other, started) <= if other == label { 1 } else { 0 }
  }

  in_order = entries.sorted_by(entry => entry.time)
  outings = split_at_breaks(in_order)
  var walks = List<Walk>()
  for at, outing in outings {
    invariant every earlier in outings[..at] {
      every entry in earlier { walks.any(walk => holds(walk, label, entry)) }
    }

    invariant every walk in walks { at > 0 and walk.started <= outings[at - 1][0].time }
    invariant every other: Label, started: Moment {
      times_given(walks, other, started) <= if other == label { 1 } else { 0 }
    }

    walks.push(Walk.of(label, outing))
  }

  prove every entry in in_order {
    any outing in outings {
      any held in outing { identical(held, entry) }
    }
  }

  walks
}

spec fn times_given(walks: [Walk], label: Label, started: Moment) -> Int {
  walks.count(walk => is_of(walk, label) and walk.started == started)
}

spec fn is_of(walk: Walk, label: Label) -> Bool {
  walk.id.farmer == label.farmer and walk.id.name == label.name
}

spec fn holds(walk: Walk, label: Label, entry: Entry) -> Bool {
  is_of(walk, label)
    and walk.started <= entry.time
    and if entry.fix is some(fix) {
      any held in walk.fixes { identical(held, fix) }
    }
}

const longest_break = 6h

// The entries are in order of time, and no break between them is too long.
spec fn is_one_walk(entries: [Entry]) -> Bool {
  entries.size > 0 and every i in 1..entries.size {
    entries[i - 1].time <= entries[i].time and entries[i].time - entries[i - 1].time <= 6h
  }
}

fn split_at_breaks(entries: [Entry]) -> List<[Entry]> {
  proved require every i in 1..entries.size { entries[i - 1].time <= entries[i].time }
  claim every outing in result { is_one_walk(outing) }
  claim identical(result.flat_map(outing => outing), entries)

  // Nothing else splits them.
  claim every i in 1..result.size {
    result[i][0].time - result[i - 1][result[i - 1].size - 1].time > 6h
  }

  var outings = List<[Entry]>(), start = 0
  while start < entries.size {
    var end = start + 1
    while end < entries.size and entries[end].time - entries[end - 1].time <= longest_break {
      end += 1
    }

    outings.push(entries[start..end])
    start = end
  }

  outings
}

fn Walk.of(label: Label, entries: [Entry]) -> Walk {
  proved require is_one_walk(entries)
  claim result.started == entries[0].time
  claim every entry in entries { holds(result, label, entry) }

  started = entries[0].time
  id = WalkId { farmer: label.farmer, name: label.name, walked_at: figures.timestamp(started) }
  Walk { id, started, fixes: entries.filter_map(entry => entry.fix) }
}

fn Tracks.add_row(edit self, row: Row, columns: Columns) {
  // A row is kept even if it has no fix, and so is every row before it.
  claim if succeeds {
    any label, entries in @entries {
      label.farmer == row.cell(columns.farmer)
        and label.name == row.cell(columns.walk)
        and entries.size == 1 + ((old @entries).get(label)?.size else 0)
    }
  }

  claim keeps_all(self, old self)

  label = Label { farmer: row.name(columns.farmer, "farmer"), name: row.name(columns.walk, "walk") }
  moment = time.parse(row.cell(columns.time))
    else fail row.error("the time has to look like 2026-03-14T09:30:00+03:00")
  var entry = Entry { time: moment, fix: none }
  if row.position(columns) is some(position) {
    entry.fix = Fix { time: moment, position, accuracy: row.accuracy(columns) }
  }

  @entries.get_or_insert(label, []).push(entry)
}

data Columns {
  farmer: Size,
  walk: Size,
  time: Size,
  latitude: Size,
  longitude: Size,
  accuracy: Size?,
}

fn standard_column_name(heading: Str) -> Text {
  name = heading.trim().lower_ascii()
  match name {
    "lat" => "latitude"
    "lon" | "lng" => "longitude"
    else => name
  }
}

fn Columns.find(names: [Text]) -> Columns {
  Columns {
    farmer: required_column(names, "farmer"),
    walk: required_column(names, "walk"),
    time: required_column(names, "time"),
    latitude: required_column(names, "latitude"),
    longitude: required_column(names, "longitude"),
    accuracy: names.find_where(name => name == "accuracy"),
  }
}

fn required_column(names: [Text], wanted: Str) -> Size {
  names.find_where(name => name == wanted)
    else fail BadTrack { line: 1, problem: "there's no column named {wanted}" }
}

data Row { cells: [Text], line: Int }

fn Row.error(self, problem: Str) -> BadTrack { BadTrack { line: @line, problem } }

fn Row.cell(self, column: Size) -> Str { unicode.trim(@cells[column]) }

fn Row.name(self, column: Size, heading: Str) -> Text {
  if @cell(column).is_empty() { fail @error("the {heading} is blank") }
  @cell(column)
}

// Returns none for a row with no coordinates, which a phone writes when it has no signal.
fn Row.position(self, columns: Columns) -> Position? {
  (longitude, latitude) = (@cell(columns.longitude), @cell(columns.latitude))
  if longitude.is_empty() and latitude.is_empty() { return none }
  position = parse_position(longitude, latitude)
    else fail @error("the latitude has to be from -90 to 90, and the longitude from -180 to 180")
  position
}

fn parse_position(longitude: Str, latitude: Str) -> Position? {
  Position.from_degrees(try longitude.to_float(), try latitude.to_float())
}

fn Row.accuracy(self, columns: Columns) -> F64? {
  text = @cell(try columns.accuracy)
  if text.is_empty() { return none }
  if text.to_float() is some(meters) and meters >= 0 { return meters }
  fail @error("the accuracy has to be a number of meters, or blank")
}
