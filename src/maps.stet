// Draws noise maps in text: today's levels, the proposed levels, and the change.
import unicode
import ./exposure { Exposure }
import ./flight { Point }
import ./plan { Plan }
import ./study { Study }

pub fn maps(plan: Plan) -> Text {
  grid = Grid.around(plan.study)
  exposure = Exposure.at(plan.study, grid.centers())
  (before, after) = (exposure.levels(plan.study.today), exposure.levels(plan.allocation))
  (marks, key) = landmarks(plan.study, grid)
  level_legend = bands.map(band => "{band.symbol} {band.from_db}+").join("  ") + " dB\n"
  [
    "== Map of today's levels ==\n{grid.draw(marks, i => level_symbol(before[i]))}{level_legend}",
    "== Map of the proposed levels ==\n{grid.draw(marks, i => level_symbol(after[i]))}{level_legend}",
    "== Map of the change ==\n{grid.draw(marks, i => change_symbol(before[i], after[i]))}{change_legend}",
    "== Key to the maps ==\n{grid.description()}{key}",
  ].join("\n")
}

data Band { from_db: F64, symbol: Char }

const bands = [
  Band { from_db: 40.0, symbol: '·' },
  Band { from_db: 45.0, symbol: ':' },
  Band { from_db: 50.0, symbol: '░' },
  Band { from_db: 55.0, symbol: '▒' },
  Band { from_db: 60.0, symbol: '▓' },
  Band { from_db: 65.0, symbol: '█' },
]

fn level_symbol(level: F64) -> Char {
  bands.last_where(band => level >= band.from_db)?.symbol else ' '
}

const change_legend =
  "Quieter by  - 0.2+  = 2+ dB    Louder by  + 0.2+  # 2+ dB    · about the same\n"

// It's blank wherever both maps of levels are.
fn change_symbol(before: F64, after: F64) -> Char {
  if max(before, after) < bands[0].from_db { return ' ' }
  change = after - before
  if change.abs() >= 2.0 {
    return if change < 0.0 { '=' } else { '#' }
  }

  if change.abs() >= 0.2 {
    return if change < 0.0 { '-' } else { '+' }
  }

  '·'
}

// A map and its frame fit in 80 columns. A character is about twice as tall as it's wide.
const columns = 78
const max_rows = 36
const margin_m = 2000.0

// Cells are numbered row by row, from the north-west corner.
data Grid { corner: Point, cell_width: F64, rows: Size }

// Returns a grid that holds every neighborhood and runway.
fn Grid.around(study: Study) -> Grid {
  var low = study.runways[0].start, high = study.runways[0].start
  for place in study.runways.map(runway => runway.start)
      + study.neighborhoods.map(each => each.place) {
    low = Point { x: min(low.x, place.x), y: min(low.y, place.y) }
    high = Point { x: max(high.x, place.x), y: max(high.y, place.y) }
  }

  (width, height) = (high.x - low.x + 2.0 * margin_m, high.y - low.y + 2.0 * margin_m)

  // It's rounded up to a figure that's easy to read.
  cell_width = (max(width / F64(columns), height / F64(2 * max_rows)) / 10.0).ceil() * 10.0
  rows = (height / (2.0 * cell_width)).ceil().to_int(1, max_rows + 1)
    else panic("the cells were sized to fit")
  corner = Point {
    x: (low.x + high.x - cell_width * F64(columns)) / 2.0,
    y: (low.y + high.y) / 2.0 + cell_width * F64(rows),
  }

  Grid { corner, cell_width, rows }
}

fn Grid.centers(self) -> List<Point> {
  List.filled_by(@rows * columns, cell => Point {
    x: @corner.x + (F64(cell % columns) + 0.5) * @cell_width,
    y: @corner.y - (F64(cell / columns) + 0.5) * 2.0 * @cell_width,
  })
}

fn Grid.cell_of(self, place: Point) -> Int {
  column = ((place.x - @corner.x) / @cell_width).floor().to_int(0, columns - 1)
  row = ((@corner.y - place.y) / (2.0 * @cell_width)).floor().to_int(0, @rows - 1)
  (some(across), some(down)) = (column, row) else panic("the grid holds every landmark")
  down * columns + across
}

fn Grid.draw(self, marks: Map<Int, Char>, symbol_of: fn(Size) -> Char) -> Text {
  edge = "─".repeat(columns)
  var text = "┌{edge}┐\n"
  for row in 0..@rows {
    text.add("│")
    for cell in row * columns..(row + 1) * columns {
      text.push_char(marks.get(cell) else symbol_of(cell))
    }

    text.add("│\n")
  }

  "{text}└{edge}┘\n"
}

fn Grid.description(self) -> Text {
  "North is up, and the top left corner is at x = {@corner.x.round()} m, y = {@corner.y.round()} m.\n"
    + "Each character is {@cell_width} m wide and {2.0 * @cell_width} m tall. A takeoff roll starts at each @.\n"
}

// Returns the marks by cell, and a key to them. Letters go to the most populous neighborhoods, and
// to only one in each cell.
fn landmarks(study: Study, grid: Grid) -> (Map<Int, Char>, Text) {
  letters = "ABCDEFGHIJKLMNOPQRSTUVWXYZ".char_list()
  var marks = Map<Int, Char>(), entries = List<Text>()
  for neighborhood in study.neighborhoods.sorted_by(each => -each.population) {
    letter = letters.get(entries.size) else break
    cell = grid.cell_of(neighborhood.place)
    if marks.has(cell) { continue }
    marks[cell] = letter
    entries.push("{letter} {neighborhood.name}")
  }

  for runway in study.runways { _ = marks.get_or_insert(grid.cell_of(runway.start), '@') }
  (marks, unicode.format_table(entries.chunks(3).map(row => copy row), []))
}
