const header = "farmer,walk,time,latitude,longitude,accuracy\n"

fn read_walks(files: [Text]) -> List<Walk> {
  var tracks = Tracks.new()
  for file in files { tracks.add_csv(file) }
  tracks.into_walks()
}

fn problem_in(text: Str) -> Text {
  _ = read_walks([text]) catch e { return "{e.line}: {e.problem}" }
  "none"
}

test "rows are gathered into walks across files, and put in order of time" {
  walks = read_walks([
    header
      + "amina,1,2026-03-14T09:30:02+03:00,-0.5,36.2,4.5\n"
      + "otieno,1,2026-03-14T06:30:01Z,-0.7,36.3,\n",
    "\u{feff}Lon, Lat,Note,Time,Walk,Farmer\r\n36.1, -0.5,,2026-03-14T06:30:00Z,1, amina\r\n",
  ])

  expect walks.map(walk => "{walk.id.farmer} {walk.started}")
    == ["amina 2026-03-14T06:30:00.000Z", "otieno 2026-03-14T06:30:01.000Z"]
  expect walks[0].fixes.map(fix => fix.position.longitude) == [361_000_000, 362_000_000]
  expect walks[0].fixes[0].accuracy is none and walks[0].fixes[1].accuracy == 4.5
}

test "a walk that never had a signal is kept, with no fixes" {
  walks = read_walks([header + "amina,1,2026-03-14T06:30:00Z,,,\n"])
  expect walks.size == 1 and walks[0].fixes.is_empty()
}

test "a bad file is refused, with its line" {
  expect problem_in("") == "1: there's no column named farmer"
  expect problem_in("farmer,walk,time,lat\n") == "1: there's no column named longitude"
  expect problem_in(header + " ,1,2026-03-14T06:30:00Z,0,36,\n") == "2: the farmer is blank"
  expect problem_in(header + "a,1,2026-03-14 06:30,0,36,\n").starts_with("2: the time")
  expect problem_in(header + "a,1,2026-03-14T06:30:00Z,0,36,-1\n").starts_with("2: the accuracy")
  expect problem_in(header + "\na,\"1\n") == "3: a quote isn't closed"

  latitude = each("91", "", "nan", "south")
  expect problem_in(header + "a,1,2026-03-14T06:30:00Z,{latitude},36,\n").starts_with("2: the lat")
}
