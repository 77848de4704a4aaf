// Reads the optional files that say where a flight may go.
import csv { Csv }
import ./sheet { Names, Source }
import ./study { Ban, Track }

// The names that the other files have given.
pub data Known { periods: Names, fleet: Names, runways: Names, tracks: Names }

data BanRow is Csv { period: Text, aircraft: Text, runway: Text, track: Text }

// Returns each ban with its source, in the file's order.
pub fn read_bans(text: Str, known: Known, tracks: [Track]) -> List<(Source, Ban)> {
  var bans = List<(Source, Ban)>(), seen = Set<Ban>()
  for (source, row) in sheet.rows_if_any<BanRow>("bans.csv", text) {
    ban = Ban {
      period: find_unless_blank(known.periods, source, row.period),
      aircraft: find_unless_blank(known.fleet, source, row.aircraft),
      runway: find_unless_blank(known.runways, source, row.runway),
      track: find_unless_blank(known.tracks, source, row.track),
    }

    if ban.runway is none and ban.track is none {
      fail source.mistake("the ban{row.scope()} needs a runway or a track")
    }

    if ban.runway is some(runway) and ban.track is some(track) and tracks[track].runway != runway {
      fail source.mistake("track \"{row.track}\" isn't on runway \"{row.runway}\"")
    }

    if seen.has(ban) { fail source.mistake("the ban{row.scope()} is listed twice") }
    seen.add(ban)
    bans.push((source, ban))
  }

  bans
}

fn find_unless_blank(names: Names, source: Source, name: Str) -> Size? {
  if name.is_empty() { none } else { names.find(source, name) }
}

// Puts the filled cells into words, each with a space before it.
fn BanRow.scope(self) -> Text {
  [("of", @aircraft), ("from runway", @runway), ("on track", @track), ("in", @period)]
    .filter(((_, name)) => not name.is_empty())
    .map(((words, name)) => " {words} \"{name}\"")
    .join("")
}
