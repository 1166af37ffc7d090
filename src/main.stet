// walk2field TRACKS... --out FOLDER
//
// This is the only module that touches files.
import cli
import io
import system
import ./batch { Results }
import ./earth { Decimals }
import ./geojson
import ./lists
import ./outline { CornerLimit }
import ./survey { Rules }
import ./tracks { Tracks, Walk }
import ./visits

type Files = List<cli.File> where it.size > 0

// Tracks that come within 3 m count as touching, so a smaller gap couldn't be honored.
type Gap = F64 where 3 <= it <= 1000, "has to be from 3 to 1000 meters"
type Tolerance = F64 where it >= 0.1, "has to be at least 0.1 meters"
type Area = F64 where it >= 1, "has to be at least 1 square meter"
type Accuracy = F64 where it > 0, "has to be more than 0 meters"
type Drift = F64 where 1 <= it <= 100, "has to be from 1 to 100 meters"

// Turns walks around fields into simple outlines, and lists overlaps and plots to walk again.
data Options {
  files: Files,  // CSV with the columns farmer, walk, time, latitude, longitude and maybe accuracy
  out: cli.File,  // where to write the outlines and the lists
  max_corners: CornerLimit = 12,  // the most corners that an outline may have
  max_gap: Gap = 15,  // the longest unrecorded distance that may be closed
  tolerance: Tolerance = 3,  // how far a side may stray from the track to save a corner
  min_area: Area = 200,  // a loop of less than this is removed
  max_accuracy: Accuracy = 20,  // a fix whose accuracy is worse than this is dropped
  max_drift: Drift = 8,  // the deepest overlap or change that may be taken for GPS drift
  decimals: Decimals = 7,  // how many decimals of a degree each corner keeps, from 4 to 7
}

Options is cli.Cli {
  files as "TRACKS"
  out as "-o --out FOLDER"
  max_corners as "--max-corners N"
  max_gap as "--max-gap METERS"
  tolerance as "--tolerance METERS"
  min_area as "--min-area M2"
  max_accuracy as "--max-accuracy METERS"
  max_drift as "--max-drift METERS"
  decimals as "--decimals N"
}

fn Options.rules(self) -> Rules {
  Rules {
    max_corners: @max_corners,
    max_gap: @max_gap,
    tolerance: @tolerance,
    min_area: @min_area,
    max_accuracy: @max_accuracy,
    max_drift: @max_drift,
    decimals: @decimals,
  }
}

// Each case holds the message for the user.
type Failure = bad_input(Text) | write_failed(Text)

fn read_walks(files: [cli.File]) -> List<Walk> {
  var collected = Tracks.new()
  for file in files {
    text = io.read_text(file.path()) catch e { fail Failure.bad_input("{e.unquoted()}") }
    collected.add_csv(text) catch e {
      fail Failure.bad_input("{file.text()}:{e.line}: {e.problem}")
    }
  }

  collected.into_walks()
}

// The outlines are saved last, so that new ones never stand beside an old list of overlaps.
table Output | file_name: Str {
  surveys    | "surveys.csv"
  overlaps   | "overlaps.csv"
  walk_again | "walk-again.csv"
  to_visit   | "to-visit.csv"
  outlines   | "fields.geojson"
}

fn Output.contents(self, results: Results) -> Text {
  match self {
    :surveys => lists.surveys(results)
    :overlaps => lists.overlaps(results)
    :walk_again => lists.walk_again(results)
    :to_visit => lists.to_visit(results)
    :outlines => geojson.feature_collection(results)
  }
}

fn write_outputs(folder: Path, inputs: [cli.File], results: Results) {
  io.make_folders(folder)

  // Without the lock, two runs could each leave some of the files.
  _lock = io.lock("{folder}/")
  for output in Output.all {
    for input in inputs {
      if io.is_same_file(input.path(), "{folder}/{output.file_name}") {
        fail Failure.bad_input("{input.text()} would be overwritten, so choose another --out")
      }
    }
  }

  for output in Output.all {
    io.save("{folder}/{output.file_name}", output.contents(results))
  }
}

fn run(options: Options) {
  walks = read_walks(options.files)
  results = batch.process(walks, options.rules())
  write_outputs(options.out.path(), options.files, results) catch io.Error(e) {
    fail Failure.write_failed("the output is incomplete: {e.unquoted()}")
  }

  Console.print(summary(walks.size, results))
}

fn summary(walk_count: Int, results: Results) -> Text {
  rough = results.fields.count(field => field.latest().is_rough)
  groups = visits.to_visit(results).map(visit => visit.reason.group)
  """
    walks read:     {walk_count}
    fields:         {results.fields.size}
    rough outlines: {rough}
    overlaps:       {results.overlaps.size}
    to walk again:  {results.to_walk_again.size}
    disputes:       {groups.count(group => group is :disputes)}
    duplicates:     {groups.count(group => group is :duplicates)}
    changed:        {groups.count(group => group is :changed)}
    unsure:         {groups.count(group => group is :unsure)}
    """
}

fn report_error(exit_code: u8, message: Str) -> u8 {
  io.report(exit_code, "walk2field: {system.unquoted_line(message)}")
}

pub fn main() -> u8 {
  options = cli.read<Options>("walk2field") catch e { return cli.report(e) }
  run(options) catch failure {
    return match failure {
      :bad_input(message) => report_error(2, message)
      :write_failed(message) => report_error(3, message)
    }
  }

  0
}
