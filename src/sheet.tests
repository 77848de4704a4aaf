type Count = Int where 0 <= it <= 9
data Row { name: Name, count: Count }
Row is csv.Csv

fn problem(text: Str) -> Text {
  _ = rows<Row>("a.csv", text) catch e { return e.message }
  "none"
}

test "rows are read as a spreadsheet saves them" {
  expect rows<Row>("a.csv", "\u{feff}note, count,name\r\nx, 3 , a b \r\n,,\r\n\r\n,4,\"c,d\"\r\n")
    == [
      (Source { file: "a.csv", line: 2 }, Row { name: "a b", count: 3 }),
      (Source { file: "a.csv", line: 5 }, Row { name: "c,d", count: 4 }),
    ]
}

test "a mistake names its file, line and column" {
  expect problem("") == "a.csv: there are no rows"
  expect problem("name,count\n") == "a.csv: there are no rows"
  expect problem("name,count\na,1\nb,10\n") == "a.csv: count: must be 0 to 9, on line 3"
  expect problem("name,count\n ,1\n") == "a.csv: name: can't be blank, on line 2"
  expect problem("name\na\n") == "a.csv: count: there's no column with this name, on line 2"
  expect problem("name,count\na,1,2\n")
    == "a.csv: a row has a different number of cells than the header, on line 2"
}

test "names are numbered in order, and have to be known" {
  source = Source { file: "b.csv", line: 7 }
  var names = Names("runway", "a.csv")
  expect [names.number("x"), names.number("y"), names.number("x")] == [0, 1, 0]
  expect names.find(source, "y") == 1
  expect names.find(source, "Y") fails Mistake {
    message: `b.csv: runway "Y" isn't in a.csv, on line 7`,
  }

  expect names.add_new(source, "x") fails Mistake {
    message: `b.csv: runway "x" is listed twice, on line 7`,
  }
}
