import ./batch { Figure }

const sleeve: List<Allowance> = [
  Allowance { name: "sleeve", under: 0.5, over: 1, min_gap: 1, max_gap: 3 },
]

// The shell's sleeve should be 68, and the liner's 66.
const long_arms = Order {
  id: "A",
  size: "L",
  shell_fabric: "PBI",
  liner_fabric: "quilt",
  cuts: [Cut { shell: 65, liner: 63, shell_alteration: 3, liner_alteration: 3 }],
}

fn shell_of(length: Figure, fabric: Str = "PBI") -> Piece {
  Piece { id: "S", layer: :shell, fabric, label: :blank, readings: [length] }
}

fn liner_of(length: Figure) -> Piece {
  Piece { id: "L", layer: :liner, fabric: "quilt", label: :blank, readings: [length] }
}

test "a piece meets the altered length, up to the edges of the allowance" {
  expect meets(sleeve, long_arms, shell_of(each(67.5, 68, 69)))
  expect not meets(sleeve, long_arms, shell_of(each(65, 67.4999, 69.0001)))
}

test "the right length in another fabric doesn't meet the order" {
  expect not meets(sleeve, long_arms, shell_of(68, each("Nomex", "quilt")))
}

test "two layers that meet the order still have to fit each other" {
  expect clears(sleeve, long_arms, shell_of(68), liner_of(67))
  expect clears(sleeve, long_arms, shell_of(69), liner_of(66))
  expect not clears(sleeve, long_arms, shell_of(67.5), liner_of(67))
  expect not clears(sleeve, long_arms, shell_of(69), liner_of(65.5))
}

test "two layers that fit each other still have to meet the order" {
  expect fit_together(sleeve, shell_of(65), liner_of(63))
  expect not clears(sleeve, long_arms, shell_of(65), liner_of(63))
}
