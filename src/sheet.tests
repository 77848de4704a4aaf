type Count = Int where 0 <= it <= 9
data Row { name: Name, count: Count }
Row is csv.Csv

fn problem(text: Str) -> Text {
  _ = rows<Row>("a.csv", text) catch e { return e.message }
  "none"
}

test "rows are read as a spreadsheet saves them" {
  expect rows<Row>("a.csv", "\u{feff}note, count,name\r\nx, 3 , a b \r\n,,\r\n\r\n,4,\"c,d\"\r\n")
    == [
      (Source { file: "a.csv", line: 2 }, Row { name: "a b", count: 3 }),
      (Source { file: "a.csv", line: 5 }, Row { name: "c,d", count: 4 }),
    ]
}

test "a mistake names its file, line and column" {
  expect problem("") == "a.csv: there are no rows"
  expect problem("name,count\n") == "a.csv: there are no rows"
  expect problem("name,count\na,1\nb,10\n") == "a.csv: count: must be 0 to 9, on line 3"
  expect problem("name,count\n ,1\n") == "a.csv: name: can't be blank, on line 2"
  expect problem("name\na\n") == "a.csv: count: there's no column with this name, on line 2"
  expect problem("name,count\na,1,2\n")
    == "a.csv: a row has a different number of cells than the header, on line 2"
}

test "a line break is reported where its row begins, whatever else it does to the file" {
  rest = each(
    "a,1,\"\nb,2,\n",          // The quote is never closed.
    "a,1,\"\n\"b,2,\n,3,\n",   // The joined row has too many cells.
    "a,1,\"\nb,2,\"c, d\"\n",  // A later cell's quote closes it.
    ",,\"\n\"\n",              // The row looks blank.
  )
  expect problem("\u{feff}\r\nname,count,note\n\n{rest}")
    == "a.csv: a cell can't hold a line break, so a quote may be stray, on line 4"
  expect problem("\u{feff}\n\n\"no\nte\",name,count\n,a,1\n")
    == "a.csv: a cell can't hold a line break, so a quote may be stray, on line 3"
}

// What someone might type in a column that isn't read, and whether it's a whole cell on one line.
table Note | text: Str  | is_whole: Bool {
  blank    | ""         | true
  plain    | "census"   | true
  comma    | `"a, b"`   | true
  doubled  | `""""`     | true
  ditto    | `"`        | false
  opening  | `"census`  | false
  closing  | `census"`  | false
  broken   | "\"a\rb\"" | false
}

data Line { before: Note, after: Note, ends_in_crlf: Bool, follows_a_gap: Bool }

fn expect_a_row_for_each(lines: [Line]) {
  var text = "before,name,count,after\n", expected = List<(Source, Row)>(), bad = List<Int>()
  for i, line in lines {
    if line.follows_a_gap { text += "\n" }
    source = Source { file: "a.csv", line: text.count("\n") + 1 }
    expected.push((source, Row { name: "row {i}", count: i % 10 }))
    if not (line.before.is_whole and line.after.is_whole) { bad.push(source.line) }
    ending = if line.ends_in_crlf { "\r\n" } else { "\n" }
    text += "{line.before.text},row {i},{i % 10},{line.after.text}{ending}"
  }

  if bad.is_empty() {
    expect rows<Row>("a.csv", text) == expected
  } else {
    (message, _) = problem(text).cut_text(" (")  // A hint may follow the line's number.
    expect bad.any(line => message.ends_with(", on line {line}"))
  }
}

test "each line is read as a row of its own, or else a line that's at fault is named" (
  first: Line,
  rest: List<Line>,
) {
  expect_a_row_for_each([first] + rest)
}

test "no two notes join their rows, in the same column or not" {
  plain = Line { before: :plain, after: :plain, ends_in_crlf: false, follows_a_gap: false }
  (first, second) = (each(Note.all), each(Note.all))
  expect_a_row_for_each([
    each(Line { ..plain, before: first }, Line { ..plain, after: first }),
    plain,
    each(Line { ..plain, before: second }, Line { ..plain, after: second }),
  ])
}

test "names are numbered in order, and have to be known" {
  source = Source { file: "b.csv", line: 7 }
  var names = Names("runway", "a.csv")
  expect [names.number("x"), names.number("y"), names.number("x")] == [0, 1, 0]
  expect names.find(source, "y") == 1
  expect names.find(source, "Y") fails Mistake {
    message: `b.csv: runway "Y" isn't in a.csv, on line 7`,
  }

  expect names.add_new(source, "x") fails Mistake {
    message: `b.csv: runway "x" is listed twice, on line 7`,
  }
}
