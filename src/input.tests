import ./samples { allowances_header, batch_of, chart_header, files_of }

fn refusal(files: Files) -> Text {
  _ = read_batch(files) catch e { return "{e.source.name} {e.line}: {e.message}" }
  "accepted"
}

fn with_allowances(lines: Str) -> Text {
  refusal(Files { ..files_of([], []), allowances: "{allowances_header}{lines}" })
}

fn with_chart(lines: Str) -> Text {
  refusal(Files { ..files_of([], []), chart: "{chart_header}{lines}" })
}

fn with_alterations(cell: Str) -> Text { refusal(files_of(["A,M,PBI,quilt,{cell}"], [])) }

fn with_pieces(lines: [Str]) -> Text { refusal(files_of([], lines)) }

test "the intended lengths are the chart's plus the alterations, in both layers" {
  cuts = batch_of(["A,l,PBI,quilt,Sleeve  +2.5; chest -1;"], []).orders[0].cuts
  expect cuts.map(cut => show(cut.intended(:shell))) == ["117", "68.5"]
  expect cuts.map(cut => show(cut.intended(:liner))) == ["111", "66.5"]
}

test "labels and fabrics are matched whatever their case" {
  pieces = batch_of(
    ["A,M,PBI,quilt,", "B,M,PBI,quilt,"],
    ["S1,Shell,pbi,b,110,64", "S2,shell,Nomex,,110,64", "L1,liner,QUILT,Z,104,62.5"],
  ).pieces
  expect pieces.map(piece => piece.label) == [:order(1), :blank, :unknown("Z")]
  expect pieces.map(piece => piece.fabric) == ["PBI", "Nomex", "quilt"]
  expect pieces[2].readings == [104, 62.5]
}

test "allowances have to make sense" {
  expect with_allowances("") == "allowances 1: there are no measurements"
  expect with_allowances(each("chest,-1,1,5,7", "chest,1,-1,5,7"))
    == "allowances 2: under and over can't be negative"
  expect with_allowances("chest,1,1,7,5") == "allowances 2: min_gap is more than max_gap"
  expect with_allowances("chest,1,1,5,7\nChest,1,1,5,7")
    == "allowances 3: measurement Chest is listed twice"
  expect with_allowances("{each("Size", "label", "note")},1,1,5,7")
    .starts_with("allowances 2: a measurement can't be called")
}

test "each size has one shell and one liner, which fit each other" {
  expect with_chart("M,shell,110,64") == "chart 2: size M has no liner"
  expect with_chart("M,liner,104,62") == "chart 2: size M has no shell"
  expect with_chart("M,shell,110,64\nm,shell,110,64") == "chart 3: size m has a second shell"
  expect with_chart("M,shell,110,64\nM,liner,106,62")
    == "chart 3: size M has a chest gap of 4, and the allowance is 5 to 7"
}

test "an order needs its own name, a known size and its fabrics" {
  expect refusal(files_of(["A,M,PBI,quilt,", "a,L,PBI,quilt,"], []))
    == "orders 3: order a is listed twice"
  expect refusal(files_of(["A,XL,PBI,quilt,"], [])) == "orders 2: size XL isn't in the chart"
  expect refusal(files_of(["A,M,,quilt,"], [])) == "orders 2: shell_fabric is blank"
}

test "an unclear alteration is refused" {
  unclear = each("sleeve 34", "sleeve", "+2", "sleeve + 2")
  expect with_alterations(unclear)
    == "orders 2: write an alteration as in \"sleeve +1.5\", and not \"{unclear}\""
  expect with_alterations("cuff +1") == "orders 2: there's no measurement \"cuff\" to alter"
  expect with_alterations("sleeve +1; sleeve +1") == "orders 2: sleeve is altered twice"
  expect with_alterations("sleeve -62") == "orders 2: the alteration leaves no sleeve"
}

test "a piece needs its own name, a layer and every reading" {
  expect with_pieces(["1,shell,PBI,,110,64", "1,liner,quilt,,104,62"])
    == "inspection 3: piece 1 is listed twice"
  expect with_pieces(["1,hood,PBI,,110,64"])
    == "inspection 2: layer is \"hood\", and not shell or liner"
  expect with_pieces(["1,shell,PBI,,110,"]) == "inspection 2: sleeve is blank"
}
