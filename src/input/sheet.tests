import ../batch { Figure }

fn chests(text: Str) -> List<Figure> {
  var found = List<Figure>()
  for row in rows(:chart, text, ["size", "Chest"]) { found.push(row.positive("Chest")) }
  found
}

fn refusal(text: Str) -> Text {
  _ = chests(text) catch e { return "{e.line}: {e.message}" }
  "accepted"
}

test "a spreadsheet's export is read, whatever its columns' order and case" {
  expect chests("\u{feff}CHEST ,note,size\r\n 44.0625 ,\"a, b\",L\r\n,,\r\n\r\n46,,XL\r\n")
    == [44.0625, 46]
}

test "a no-break space around a cell is trimmed too" {
  expect chests("size,chest\nL,\u{a0}44\u{a0}\n\u{a0},\n") == [44]
}

test "the header has to have exactly the columns asked for" {
  expect refusal("") == "1: there's no column \"size\""
  expect refusal("size\n") == "1: there's no column \"Chest\""
  expect refusal("size,chest,CHEST\n") == "1: the column \"Chest\" is there twice"
  expect refusal("size,chest,neck\n") == "1: unknown column \"neck\": the columns are size, Chest"
}

test "a number is never guessed or rounded" {
  text = each("44 1/2", "44cm", "44.00001", "NaN", "-")
  expect refusal("size,chest\nM,42\nL,{text}\n")
    == "3: Chest is \"{text}\", which isn't a number with at most 4 decimal places"
}

test "a length has to be there, and in range" {
  expect refusal("size,chest\nL,\n") == "2: Chest is blank"
  expect refusal("size,chest\nL,0\n") == "2: Chest has to be more than 0"
  expect refusal("size,chest\nL,1000001\n") == "2: Chest is 1000001, which is beyond a million"
}

test "broken CSV is refused with its line" {
  expect refusal(each("size,chest\nL\n", "size,chest\nL,44,5\n", "size,chest\n\"L,44\n"))
    .starts_with("2: ")
}

test "a quote that runs past its line is blamed, whatever it does to the next lines" {
  rest = each("", "XL,46", "XL,\"", "\",46", "XL,\"46\"")
  expect refusal("size,chest\n\n\"M, \"\"tall\"\"\",42\nL,\"\n{rest}")
    == "4: a quote isn't closed on this line, and a cell can't hold a line break"
}

test "an inch mark isn't taken for a line break" {
  expect refusal("size,chest\nL,44\"\nXL,46\n") == "2: an unquoted cell contains a quote"
}

// The cells of each row, or none if the file is refused.
fn cells_under_header(lines: Str) -> List<List<Text>>? {
  found = rows(:chart, "size,chest\n{lines}", ["size", "chest"]) catch _ { return none }
  found.map(row => ["{row.cell("size")}", "{row.cell("chest")}"])
}

fn cells_line_by_line(lines: Str) -> List<List<Text>>? {
  var found = List<List<Text>>()
  for line in lines.lines() { found += try cells_under_header(line) }
  found
}

test "every short file is read just as its lines would be, one at a time" {
  var texts: List<Text> = [""]
  for _ in 0..6 {
    texts = texts.flat_map(text => ["x", ",", "\"", "\n", "\r"].map(next => text + next))
    for text in texts {
      expect (text, cells_under_header(text)) == (text, cells_line_by_line(text))
    }
  }
}
