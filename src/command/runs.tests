// Runs the real main on a simulated machine, and reads what it writes.
import csv
import server/scenarios { CommandResult, read_file, run_command, write_file }
import ../figures
import ../main
import ../shapes { is_within_percent }
import ../tracks { Walk }

// There's only a column for accuracy if some fix gives one.
pub fn csv_of(walks: [Walk]) -> Text {
  has_accuracy = walks.any(walk => walk.fixes.any(fix => fix.accuracy is not none))
  var text = "farmer,walk,time,lat,lon{if has_accuracy { ",accuracy" } else { "" }}\n"
  for walk in walks {
    for fix in walk.fixes {
      place = "{figures.degrees(fix.position.latitude)},{figures.degrees(fix.position.longitude)}"
      text.add("{walk.id.farmer},{walk.id.name},{fix.time},{place}")
      if has_accuracy {
        text.add(if fix.accuracy is some(meters) { ",{meters}" } else { "," })
      }

      text.add("\n")
    }
  }

  text
}

// Plays the scene on a machine whose in.csv has the walks.
pub fn with_input(walks: [Walk], scene: fn()) {
  scenarios.run(main.main, autostart: false, () => {
    write_file("in.csv", csv_of(walks))
    scene()
  })
}

// What the command prints, after the number of walks.
pub data Summary {
  fields: Int = 0,
  rough: Int = 0,
  overlaps: Int = 0,
  to_walk_again: Int = 0,
  disputes: Int = 0,
  duplicates: Int = 0,
  changed: Int = 0,
  unsure: Int = 0,
}

pub fn Summary.printed(self, walks_read: Int) -> CommandResult {
  CommandResult {
    stdout: """
      walks read:     {walks_read}
      fields:         {@fields}
      rough outlines: {@rough}
      overlaps:       {@overlaps}
      to walk again:  {@to_walk_again}
      disputes:       {@disputes}
      duplicates:     {@duplicates}
      changed:        {@changed}
      unsure:         {@unsure}

      """,
  }
}

// Runs the command on the walks and expects this summary. The scene can then read the files.
pub fn with_run(walks: [Walk], expected: Summary, options: Str = "", scene: fn()) {
  with_input(walks, () => {
    expect run_command("in.csv --out out {options}".trim()) == expected.printed(walks.size)
    scene()
  })
}

pub fn output(name: Str) -> Text { read_file("out/{name}") else panic("{name} wasn't written") }

// One of the CSV lists that the command wrote.
pub type Sheet { headings: List<Text>, rows: List<List<Text>> }

pub fn sheet(name: Str) -> Sheet {
  rows = csv.rows(output(name), ',')
  expect rows.all(row => row.size == rows[0].size)
  Sheet { headings: rows[0], rows: rows[1..] }
}

// Keeps the rows that name the farmer.
pub fn Sheet.of(self, farmer: Str) -> Sheet {
  Sheet { ..self, rows: @rows.filter(row => row.has(farmer)) }
}

// Returns the rows, without any quotes.
pub fn Sheet.lines(self) -> List<Text> { @rows.map(row => row.join(",")) }

// Returns each row's cells under these headings.
pub fn Sheet.cells(self, headings: [Str]) -> List<List<Text>> {
  columns = headings.map(heading => @headings.find(heading) else panic("there's no {heading}"))
  @rows.map(row => columns.map(column => row[column]))
}

pub fn Sheet.column(self, heading: Str) -> List<Text> { @cells([heading]).map(row => row[0]) }

pub fn are_near(cells: [Text], expected: F64, percent: F64) -> Bool {
  not cells.is_empty() and cells.all(text => {
    text.to_float() is some(actual) and is_within_percent(actual, expected, percent)
  })
}
