// Reads the optional files that say where a flight may go.
import csv { Csv }
import ./sheet { Mistake, Name, Names, Source }
import ./study { Allocation, Ban, Exit, Track }

// The names that the other files have given.
pub data Known { periods: Names, fleet: Names, runways: Names, tracks: Names }

pub fn Known.no_flights(self) -> Allocation {
  List.filled(@periods.count(), List.filled(@fleet.count(), List.filled(@tracks.count(), 0)))
}

data ExitRow is Csv { exit: Name, track: Name }
data BanRow is Csv { period: Text, aircraft: Text, runway: Text, track: Text }

// Returns the exits in the order that they first appear, with no flights yet.
pub fn read_exits(text: Str, known: Known, tracks: [Track]) -> List<Exit> {
  var exits = List<Exit>(), names = Names("exit", "exits.csv")
  for (source, row) in sheet.rows<ExitRow>("exits.csv", text) {
    (exit, track) = (names.number(row.exit), known.tracks.find(source, row.track))
    if exit == exits.size {
      exits.push(Exit { name: row.exit, tracks: [], today: known.no_flights() })
    }

    if exits[exit].tracks.has(track) {
      fail source.mistake("track \"{row.track}\" is listed twice for exit \"{row.exit}\"")
    }

    exits[exit].tracks.push(track)
  }

  for number, track in tracks {
    if not exits.any(exit => exit.tracks.has(number)) {
      fail Mistake { message: "exits.csv: track \"{track.name}\" serves no exit" }
    }
  }

  exits
}

// Returns each ban with its source, in the file's order.
pub fn read_bans(text: Str, known: Known, tracks: [Track]) -> List<(Source, Ban)> {
  var bans = List<(Source, Ban)>(), seen = Set<Ban>()
  for (source, row) in sheet.rows_if_any<BanRow>("bans.csv", text) {
    ban = Ban {
      period: find_unless_blank(known.periods, source, row.period),
      aircraft: find_unless_blank(known.fleet, source, row.aircraft),
      runway: find_unless_blank(known.runways, source, row.runway),
      track: find_unless_blank(known.tracks, source, row.track),
    }

    if ban.runway is none and ban.track is none {
      fail source.mistake("the ban{row.scope()} needs a runway or a track")
    }

    if ban.runway is some(runway) and ban.track is some(track) and tracks[track].runway != runway {
      fail source.mistake("track \"{row.track}\" isn't on runway \"{row.runway}\"")
    }

    if seen.has(ban) { fail source.mistake("the ban{row.scope()} is listed twice") }
    seen.add(ban)
    bans.push((source, ban))
  }

  bans
}

fn find_unless_blank(names: Names, source: Source, name: Str) -> Size? {
  if name.is_empty() { none } else { names.find(source, name) }
}

// Puts the filled cells into words, each with a space before it.
fn BanRow.scope(self) -> Text {
  [("of", @aircraft), ("from runway", @runway), ("on track", @track), ("in", @period)]
    .filter(((_, name)) => not name.is_empty())
    .map(((words, name)) => " {words} \"{name}\"")
    .join("")
}
