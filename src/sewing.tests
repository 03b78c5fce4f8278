import ./samples { batch_of }

// Order A needs a shell of 109 to 111 by 63.5 to 65, and a liner of 103 to 105 by 61.5 to 63.
pub fn sample(shell: Str, liner: Str, limits: [Text]) -> Batch {
  batch_of(["A,M,PBI,quilt,"], ["S,shell,PBI,{shell}", "L,liner,quilt,{liner}"], rework: limits)
}

pub const both_pieces = Coat { shell: 0, liner: 1 }

pub const any_reading: List<Text> = [
  "shell,chest,3,3", "shell,sleeve,3,3", "liner,chest,3,3", "liner,sleeve,3,3",
]

fn change_for(shell: Str, liner: Str, limits: [Text]) -> Change? {
  least_change(sample(shell, liner, limits), 0, both_pieces)
}

test "a coat that passes is left alone, and a piece that fails is changed" {
  expect change_for("A,110,64", "A,104,62", any_reading) == :neither
  expect change_for("A,110,65.5", "A,104,62", any_reading) == :just_shell
  expect change_for("A,110,64", "A,104,66", any_reading) == :just_liner
  expect change_for("A,110,66", "A,104,64", any_reading) == :both
}

test "limits are inclusive, and each is for one direction of one reading" {
  expect change_for("A,110,64", "A,104,65", ["liner,sleeve,2,0"]) == :just_liner
  limit = each("liner,sleeve,1.9999,9", "liner,chest,9,9", "shell,sleeve,9,9")
  expect change_for("A,110,64", "A,104,65", [limit]) is none
}

test "a piece is only changed for the order on its label" {
  expect change_for("A,110,64", "{each("", "Z")},104,65", any_reading) is none
  expect change_for("A,109,64", ",105,62", any_reading) == :just_shell
}
