import ./sewing { any_reading, both_pieces, least_change, sample }

// Each measurement's ranges, the shell's and then the liner's.
fn ranges_for(shell: Str, liner: Str, limits: [Text], coat: Coat = both_pieces) -> List<Text> {
  batch = sample(shell, liner, limits)
  change = least_change(batch, 0, coat) else panic("rework will do")
  List.filled_by(2, at => {
    found = with_a_piece(batch, 0, coat, at, change)
    "{found.shell.text()}, {found.liner.text()}"
  })
}

test "a range goes as far as the limit on rework, and no further" {
  expect ranges_for("A,110,64", "A,104,65", ["liner,sleeve,2,0"])[1] == "64 to 64, 63 to 63"
}

test "where either layer would do, the liner changes" {
  expect ranges_for("A,109,64", "A,105,62", any_reading)
    == ["109 to 109, 103 to 104", "64 to 64, 62 to 62"]
}

test "a shell that has to change anyway spares the liner" {
  expect ranges_for("A,109,66", "A,105,62", any_reading)
    == ["110 to 111, 105 to 105", "63.5 to 65, 62 to 62"]
}

test "of two pieces that both have to change, as few readings do as will do" {
  expect ranges_for("A,109,65", "A,105,61.5", ["shell,chest,0,3", "liner,sleeve,0,3"])
    == ["110 to 111, 105 to 105", "65 to 65, 62 to 63"]
}

test "a gap that neither layer can mend alone is shared between them" {
  expect ranges_for("A,109,64", "A,105,62", ["shell,chest,0,0.75", "liner,chest,0.75,0"])[0]
    == "109.5 to 109.75, 104.25 to 104.5"
}

test "beside a new layer, only a reading that fails changes, and an odd 0.0001 comes off the top" {
  expect ranges_for("A,109,66", "A,1,1", any_reading, Coat { shell: 0 })
    == ["109 to 109, 103 to 104", "63.75 to 64.75, 61.75 to 62.75"]
  expect ranges_for("A,109,66.5003", "A,1,1", any_reading, Coat { shell: 0 })[1]
    == "63.7501 to 64.75, 61.75 to 62.7501"
}
