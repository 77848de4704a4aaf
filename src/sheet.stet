// Reads a CSV file's rows as records, and says where a mistake in them is.
import csv

// A mistake in the study, in words for the person who has to mend it.
pub data Mistake { message: Text }

pub data Source { file: Text, line: Int }

pub fn Source.mistake(self, message: Str) -> Mistake {
  Mistake { message: "{@file}: {message}, on line {@line}" }
}

// Returns each row with its source. There's at least one. Columns may be in any order, and those
// that T doesn't name are ignored. The file may lack the `optional` ones.
pub fn rows<T: csv.Csv + Owned>(file: Str, text: Str, optional: [Str] = []) -> List<(Source, T)> {
  found = rows_below_header<T>(file, text, optional)
  if found.is_empty() { fail Mistake { message: "{file}: there are no rows" } }
  found
}

// Like `rows`, for a file that may have only its header.
pub fn rows_if_any<T: csv.Csv + Owned>(file: Str, text: Str) -> List<(Source, T)> {
  found = rows_below_header<T>(file, text, [])

  // A lone row that lacks its header would otherwise be taken for one, and vanish.
  for column in csv.column_names<T>() {
    if not has_column(text, column) {
      fail Mistake { message: "{file}: {column}: there's no column with this name" }
    }
  }

  found
}

// A header that isn't CSV has no columns. Reading the rows says what's wrong with it.
pub fn has_column(text: Str, column: Str) -> Bool {
  reader = csv.named_reader(text, ',') catch _ { return false }
  reader.names.any(name => name.trim() == column)
}

fn rows_below_header<T: csv.Csv + Owned>(
  file: Str,
  text: Str,
  optional: [Str],
) -> List<(Source, T)> {
  // In CSV, two stray quotes make one cell of all that's between them, and those rows would vanish.
  for index, line in text.lines() {
    if starts_a_cell_with_a_line_break(line) {
      source = Source { file, line: index + 1 }
      fail source.mistake("a cell can't hold a line break, so a quote may be stray")
    }
  }

  var found = List<(Source, T)>()
  {
    var reader = csv.named_reader(text, ',')
    while reader.next() {
      // A spreadsheet saves a blank row as a line of commas.
      if reader.row.all(cell => cell.is_blank()) { continue }
      record = reader.decode<T>(csv.RecordOptions { trim_cells: true, allow_missing: optional })
      found.push((Source { file, line: reader.line }, record))
    }
  } catch e {
    fail Mistake { message: "{file}: {e}" }
  }

  found
}

// Returns whether the line ends inside quotes, or has a CR inside them. Other mistakes in its CSV
// are left for the reader of the whole file to report.
fn starts_a_cell_with_a_line_break(line: Str) -> Bool {
  _ = csv.rows(line, ',') catch e { return e.kind is :unclosed_quote }
  line.has('\r')
}

pub type Name = Text where not it.is_empty(), "can't be blank"

// The names of one kind of thing, such as runways, numbered in the order that they first appear.
pub type Names { kind: Text, file: Text, numbers: Map<Text, Size> = Map() }

pub fn Names.new(kind: Str, file: Str) -> Names { Names { kind, file } }

// Returns the name's number, and gives it the next one if it's new.
pub fn Names.number(edit self, name: Str) -> Size { @numbers.get_or_insert(name, @numbers.size) }

pub fn Names.add_new(edit self, source: Source, name: Str) {
  if @numbers.has(name) { fail source.mistake("{@kind} \"{name}\" is listed twice") }
  _ = @number(name)
}

pub fn Names.find(self, source: Source, name: Str) -> Size {
  @numbers.get(name) else fail source.mistake("{@kind} \"{name}\" isn't in {@file}")
}

pub fn Names.count(self) -> Size { @numbers.size }

pub fn Names.name(self, number: Size) -> Text { @numbers.keys()[number] }
