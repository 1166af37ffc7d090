// The command itself: its options, its files and its exit codes. Each file in command/ tries one
// other subject through the whole command.
import server/scenarios { CommandResult, check_concurrent, read_file, run_command, write_file }
import ./command/runs { Summary, csv_of, output, sheet, with_input, with_run }
import ./command/samples { village, village_geojson }
import ./phone { record, stroll, walk_of, with_hole }
import ./shapes { around, points }
import ./survey { Reason }

test "the outlines are written as GeoJSON, with a summary" with scenarios {
  with_run(village(), Summary { fields: 2, overlaps: 1, to_walk_again: 1 }, () => {
    expect output("fields.geojson") == village_geojson
  })
}

test "the lists have each survey, overlap and plot to walk again" with scenarios {
  with_input(village(), () => {
    expect run_command("in.csv --out out").exit_code == 0
    expect sheet("surveys.csv").lines() == [
      "amina-1,amina,w1,2026-01-01T08:00:00Z,no,1994.9,1991.0,-0.2,,4,0.9,no,0,0.0,,,,,",
      "amina-1,amina,w3,2026-01-03T08:00:00Z,yes,2194.8,2190.4,-0.2,10.0,4,0.9,no,0,0.0,"
        + "2026-01-01T08:00:00Z,199.6,0.2,5.1,same",
      "otieno-1,otieno,w2,2026-01-02T08:00:00Z,yes,1594.3,1591.2,-0.2,,4,0.7,no,0,0.0,,,,,",
    ]
    expect sheet("overlaps.csv").lines()
      == ["amina-1,amina,otieno-1,otieno,no,193.8,8.8,12.2,5.0,drift"]
    expect sheet("walk-again.csv").lines()
      == ["wanjiru,w4,2026-01-04T08:00:00Z,no,gap,30.0,-0.2990956,36.0702246,{Reason.gap.advice}"]
  })
}

test "to-visit.csv has what drift doesn't explain" with scenarios {
  with_input(village(), () => {
    header = "\u{feff}kind,field,farmer,other_field,other_farmer,area_m2,depth_m,latitude,"
      + "longitude,advice\n"
    expect run_command("in.csv --out out").exit_code == 0
    expect output("to-visit.csv") == header

    expect run_command("in.csv --out out --max-drift 4").exit_code == 0
    expect sheet("to-visit.csv").lines() == [
      "dispute,amina-1,amina,otieno-1,otieno,193.8,5.0,-0.2998194,36.0704496,"
        + visits.Reason.dispute.advice,
      "grown,amina-1,amina,,,199.8,5.1,-0.2996391,36.0704940," + visits.Reason.grown.advice,
    ]
  })
}

test "each walk that's sent back has its own reason" with scenarios {
  strip = stroll(around(0, 0, 120, 12)).filter(sample => sample.point.x <= 60)
  walks = [
    walk_of("amina", 1, strip, accuracy: 4),
    walk_of("kamau", 1, stroll(around(300, 0, 380, 50)), accuracy: 21),
    walk_of("otieno", 1, stroll(points([(600, 0), (700, 0), (600, 0)])), accuracy: 4),
    walk_of("wanjiru", 1, stroll(around(900, 0, 980, 50)), accuracy: 20),
  ]

  with_run(walks, Summary { fields: 1, to_walk_again: 3 }, () => {
    expect sheet("walk-again.csv").cells(["farmer", "reason"])
      == [["amina", "missing_side"], ["kamau", "no_signal"], ["otieno", "no_circuit"]]
  })
}

test "a farmer's name can't run as a formula in a spreadsheet" with scenarios {
  with_input(village(), () => {
    write_file("in.csv", csv_of(village()).replace("wanjiru", "=1+1"))
    expect run_command("in.csv --out out").exit_code == 0
    expect sheet("walk-again.csv").lines()[0].contains("'=1+1")

    write_file("in.csv", csv_of(village()).replace("otieno", "=1+1"))
    expect run_command("in.csv --out out --max-drift 1").exit_code == 0
    expect sheet("to-visit.csv").lines()[0].starts_with("dispute,amina-1,amina,'=1+1-1,'=1+1,")
  })
}

test "the options reach the rules" with scenarios {
  with_input(village(), () => {
    expect run_command("in.csv -o out --max-gap 31").stdout.contains("fields:         3")
    expect run_command("in.csv -o out --min-area 1800").stdout.contains("fields:         1")
    expect run_command("in.csv -o out --max-corners 3").stdout.contains("rough outlines: 2")
    expect output("fields.geojson").count(`"corners":3,`) == 2
    expect run_command("in.csv -o out --tolerance 50").exit_code == 0
    expect output("fields.geojson").count(`"corners":3,`) == 2

    expect run_command("in.csv -o out --max-drift 1").exit_code == 0
    expect sheet("overlaps.csv").of("amina").column("kind") == ["dispute"]
    expect sheet("surveys.csv").of("amina").column("change") == ["", "grown"]
    expect output("fields.geojson").contains(`"overlaps":["otieno-1"],"disputes":["otieno-1"]`)
    expect output("fields.geojson").contains(`"overlaps":["amina-1"],"disputes":["amina-1"]`)
    expect run_command("in.csv -o out --max-drift 100").exit_code == 0
    expect sheet("overlaps.csv").of("amina").column("kind") == ["drift"]

    write_file(
      "poor.csv",
      csv_of(village()).replace("\n", ",25\n").replace("lon,25", "lon,accuracy"),
    )
    expect run_command("poor.csv -o out").stdout.contains("fields:         0")
    expect run_command("poor.csv -o out --max-accuracy 25").stdout.contains("fields:         2")
  })
}

test "wider limits let in a long gap, a poor signal and a small plot" with scenarios {
  walks = [
    walk_of("amina", 1, with_hole(record(around(0, 0, 80, 50)), 26, 29), accuracy: 4),
    walk_of("kamau", 1, stroll(around(300, 0, 380, 50)), accuracy: 25),
    walk_of("otieno", 1, record(around(600, 0, 612, 12)), accuracy: 4),
  ]

  with_run(walks, Summary { fields: 3 }, "--max-gap 31 --max-accuracy 25 --min-area 100", () => {
    expect run_command("in.csv --out out") == Summary { to_walk_again: 3 }.printed(3)
  })
}

test "any accuracy that's allowed can be written" with scenarios {
  with_input(village(), () => {
    text = csv_of(village()).replace("\n", ",1e20\n").replace("lon,1e20", "lon,accuracy")
    write_file("poor.csv", text)
    expect run_command("poor.csv -o out --max-accuracy 1e20").exit_code == 0
    expect sheet("surveys.csv").of("amina").column("accuracy_m")[0] == "100000000000000000000.0"
  })
}

test "bad options and bad input exit with 2, and write nothing" with scenarios {
  with_input(village(), () => {
    write_file("bad.csv", "farmer,walk,time,lat,lon\n,1,2026-01-01T08:00:00Z,0,36\n")
    expect run_command("in.csv bad.csv -o out")
      == CommandResult { exit_code: 2, stderr: "walk2field: bad.csv:2: the farmer is blank\n" }
    expect run_command("x.csv -o out")
      == CommandResult { exit_code: 2, stderr: "walk2field: x.csv: no such file or folder\n" }
    for option in [
      "--max-corners 2", "--max-gap 2", "--max-gap nan", "--tolerance 0", "--min-area 0",
      "--max-drift 0.9", "--max-drift 100.1", "--max-drift nan", "--max-drift far",
    ] {
      expect run_command("in.csv -o out {option}").exit_code == 2
    }

    expect read_file("out/fields.geojson") is none
  })
}

fn written_files() -> List<Str> {
  Output.all.map(file => file.file_name).filter(name => read_file("out/{name}") is not none)
}

test "a time with no offset stops the run, though an earlier file was sound" with scenarios {
  with_input(village(), () => {
    rows = "otieno,1,2026-03-14T09:30:00+03:00,0,36\notieno,1,2026-03-14T09:30:04,0,36\n"
    write_file("late.csv", csv_of([]) + rows)
    result = run_command("in.csv late.csv --out out")
    expect result.exit_code == 2 and result.stdout == "" and result.stderr.contains("late.csv:3")
    expect written_files().is_empty()
  })
}

test "no file is written if one of them would overwrite an input" with scenarios {
  with_input([], () => {
    write_file("out/surveys.csv", csv_of(village()))
    result = run_command("out/surveys.csv --out out")
    expect result.exit_code == 2 and result.stdout == "" and result.stderr.contains("overwritten")
    expect written_files() == ["surveys.csv"] and output("surveys.csv") == csv_of(village())
  })
}

test "an input is never overwritten" with scenarios {
  with_input(village(), () => {
    name = each(Output.all).file_name
    write_file(name, csv_of(village()))
    expect run_command("{name} -o .") == CommandResult {
      exit_code: 2,
      stderr: "walk2field: {name} would be overwritten, so choose another --out\n",
    }

    expect read_file(name) == csv_of(village())
  })
}

test "output that can't be written exits with 3" with scenarios {
  with_input(village(), () => expect run_command("in.csv -o in.csv/out").exit_code == 3)
}

test "two runs at once leave the files of one of them" with scenarios {
  with_input(village(), () => check_concurrent("in.csv -o out", "in.csv -o out --max-gap 31"))
}
