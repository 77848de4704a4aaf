// share-noise STUDY --cap DB [--tries N] [--min-move N]
//
// Reads a study's files, finds a plan, and prints it. Only this module touches the outside world.
import cli
import io
import system
import ./maps { maps }
import ./plan { Cap, MinMove }
import ./reading { Files, read_study }
import ./report { report }
import ./search { Tries, share_out, usual_tries }
import ./sheet { Mistake }

// Shares an airport's departures among its runways and tracks, so that fewer people are annoyed.
data Options {
  study: cli.File,     // the folder of CSV files that README.md describes
  cap: Cap,            // the most that any neighborhood's level may rise
  tries: Tries?,       // how many times to search; 4 to 64 by default, by the study's size
  min_move: MinMove?,  // change each row of the allocation by N flights or more, or not at all
}

Options is cli.Cli {
  study as "STUDY", cap as "--cap DB", tries as "--tries N", min_move as "--min-move N"
}

fn read_files(folder: Path) -> Files {
  Files {
    runways: io.read_text("{folder}/runways.csv"),
    tracks: io.read_text("{folder}/tracks.csv"),
    profiles: io.read_text("{folder}/profiles.csv"),
    noise: io.read_text("{folder}/noise.csv"),
    neighborhoods: io.read_text("{folder}/neighborhoods.csv"),
    periods: io.read_text("{folder}/periods.csv"),
    traffic: io.read_text("{folder}/traffic.csv"),
    annoyance: io.read_text("{folder}/annoyance.csv"),
    exits: read_if_there("{folder}/exits.csv"),
    bans: read_if_there("{folder}/bans.csv"),
  }
}

// Reading a link that leads nowhere fails with `missing` too, but that file is there.
fn read_if_there(path: Path) -> Text? {
  claim if succeeds and result is none { io.exists(path) returned false }

  if io.exists(path) { io.read_text(path) } else { none }
}

fn run(options: Options) -> Text {
  // The search gets the study that was read, and the options that were given.
  claim before share_out(study, cap, tries, min_move) {
    last read_study returned given
      and identical(study, given)
      and cap == options.cap
      and tries == (options.tries else usual_tries(study))
      and min_move == options.min_move
  }

  // The tables and the maps are of the plan that it found.
  claim if succeeds {
    last share_out returned plan and result == "{report(plan)}\n{maps(plan)}"
  }

  study = read_study(read_files(options.study.path()))
  plan = share_out(study, options.cap, options.tries else usual_tries(study), options.min_move)
  "{report(plan)}\n{maps(plan)}"
}

// Prints the message on standard error, with any control characters escaped, and returns the code.
fn report_error(exit_code: u8, message: Str) -> u8 {
  io.report(exit_code, "share-noise: {system.unquoted_line(message)}")
}

fn main() -> u8 {
  claim before run(given) {
    last cli.read<Options>(_, _, _, _, _) returned parsed and identical(given, parsed)
  }

  // Apart from --help, a run that succeeds prints the text from `run` and nothing else.
  claim if result == 0 and cli.read<Options> never failed {
    last run returned text and io.printed() == text.bytes
  }

  // If there's no plan, nothing goes to standard output.
  claim if run failed { result != 0 and io.printed() == [] }

  options = cli.read<Options>("share-noise") catch e { return cli.report(e) }
  output = run(options) catch e {
    return match e {
      Mistake(mistake) => report_error(1, mistake.message)
      io.Error(reason) => report_error(2, "{reason}")
    }
  }

  io.with_stdout(add => add(output)) catch e {
    return report_error(3, "the output is incomplete: {e.text()}")
  }

  0
}
