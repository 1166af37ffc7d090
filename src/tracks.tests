const header = "farmer,walk,time,latitude,longitude,accuracy\n"

fn read_walks(files: [Text]) -> List<Walk> {
  var tracks = Tracks.new()
  for file in files { tracks.add_csv(file) }
  tracks.into_walks()
}

fn problem_in(text: Str) -> Text {
  _ = read_walks([text]) catch e { return "{e.line}: {e.problem}" }
  "none"
}

test "rows are gathered into walks across files, and put in order of time" {
  walks = read_walks([
    header
      + "amina,1,2026-03-14T09:30:02+03:00,-0.5,36.2,4.5\n"
      + "otieno,1,2026-03-14T06:30:01Z,-0.7,36.3,\n",
    "\u{feff}Lon, Lat,Note,Time,Walk,Farmer\r\n36.1, -0.5,,2026-03-14T06:30:00Z,1, amina\r\n",
  ])

  expect walks.map(walk => "{walk.id.farmer} {walk.started}")
    == ["amina 2026-03-14T06:30:00.000Z", "otieno 2026-03-14T06:30:01.000Z"]
  expect walks[0].fixes.map(fix => fix.position.longitude) == [361_000_000, 362_000_000]
  expect walks[0].fixes[0].accuracy is none and walks[0].fixes[1].accuracy == 4.5
}

test "a walk that never had a signal is kept, with no fixes" {
  walks = read_walks([header + "amina,1,2026-03-14T06:30:00Z,,,\n"])
  expect walks.size == 1 and walks[0].fixes.is_empty()
}

test "a bad file is refused, with its line" {
  expect problem_in("") == "1: there's no column named farmer"
  expect problem_in("farmer,walk,time,lat\n") == "1: there's no column named longitude"
  expect problem_in(header + " ,1,2026-03-14T06:30:00Z,0,36,\n") == "2: the farmer is blank"
  expect problem_in(header + "a,1,2026-03-14 06:30,0,36,\n").starts_with("2: the time")
  expect problem_in(header + "a,1,2026-03-14T06:30:00Z,0,36,-1\n").starts_with("2: the accuracy")
  expect problem_in(header + "\na,\"1\n") == "3: a quote isn't closed"

  latitude = each("91", "", "nan", "south")
  expect problem_in(header + "a,1,2026-03-14T06:30:00Z,{latitude},36,\n").starts_with("2: the lat")
}

// A row's time is a multiple of three hours, give or take a millisecond.
type Period = Int where 0 <= it <= 8
type Slip = Int where -1 <= it <= 1
type Choice = Int where 0 <= it <= 1
type Signal = good | poor | lost

data Drawn {
  farmer: Choice,
  name: Choice,
  file: Choice,
  period: Period,
  slip: Slip,
  signal: Signal,
}

fn Drawn.time(self) -> Moment {
  Moment.from_ms(1_767_254_400_000 + 10_800_000 * @period + @slip)
}

fn Drawn.line(self) -> Text {
  place = match @signal {
    :good => "0,36,4"
    :poor => "0,36,500"
    :lost => ",,"
  }

  "{@farmer},{@name},{@time()},{place}\n"
}

// Steps back from row to row, for as long as there's one within six hours.
fn Drawn.walk_start(self, rows: [Drawn]) -> Moment {
  earlier = rows.first_where(row => {
    (row.farmer, row.name) == (@farmer, @name) and @time() - 6h <= row.time() < @time()
  })

  if earlier is some(row) { row.walk_start(rows) } else { @time() }
}

test "rows are one walk just if they share a name and no long break parts them" (
  rows: List<Drawn>,
) {
  var expected = Map<(Moment, Text), List<Moment>>()
  for row in rows {
    edit times = expected.get_or_insert((row.walk_start(rows), "{row.farmer} {row.name}"), [])
    if row.signal is not :lost { times.push(row.time()) }
  }

  files = [0, 1].map(file => {
    header + rows.filter(row => row.file == file).map(row => row.line()).join("")
  })

  found = read_walks(files).map(walk => {
    (walk.started, "{walk.id.farmer} {walk.id.name}", walk.fixes.map(fix => fix.time))
  })

  expect found == expected.map((walk, times) => (walk.0, walk.1, times.sorted())).sorted()
}
