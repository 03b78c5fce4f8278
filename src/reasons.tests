import ./labels
import ./planner
import ./samples { batch_of }

// All that's said about the last piece.
fn reasons_for(orders: [Str], pieces: [Str]) -> List<Text> {
  batch = batch_of(orders, pieces)
  plan = planner.best_plan(batch).plan
  last = batch.pieces.size - 1
  others = if plan.holders[last] is none { other_orders(plan, last) } else { List<Text>() }
  against_label(plan, labels.pieces_by_label(batch), last) + others
}

test "each fault is spelled out" {
  expect reasons_for(["A,M,PBI,quilt,sleeve -2"], ["S,shell,Nomex,A,108.25,64"]) == [
    "the fabric is Nomex, and A needs PBI",
    "chest is 108.25, and A needs 109 to 111",
    "sleeve is 64, and A needs 61.5 to 63",
  ]
  expect reasons_for(["A,M,PBI,quilt,sleeve -2"], ["S,shell,PBI,A,110,64"])
    == ["sleeve is 64, and A needs 61.5 to 63: the -2 alteration looks omitted"]
}

test "a misfit gives each gap" {
  expect reasons_for(["A,M,PBI,quilt,"], ["S,shell,PBI,A,109,65", "L,liner,quilt,A,105,61.5"]) == [
    "it meets A, but doesn't fit shell S (chest gap 4, allowed 5 to 7; sleeve gap 3.5, allowed 1 to 3)",
  ]
}

test "a good piece that leaves its order says where it's needed" {
  expect reasons_for(
    ["A,M,PBI,quilt,", "B,M,PBI,wool,"],
    ["L,liner,wool,B,104,62", "S,shell,PBI,A,110,64"],
  ) == ["it meets A, but is of more use to B"]
}

test "a second piece with one label is a spare" {
  expect reasons_for(
    ["A,M,PBI,quilt,"],
    ["L,liner,quilt,A,104,62", "S,shell,PBI,A,110,64", "T,shell,PBI,A,110,64"],
  ) == ["it meets A, but A has shell S"]
}

test "a piece from an unknown order lists the orders it would meet, the neediest first" {
  orders = ["A", "B", "C", "D", "E"].map(id => "{id},M,PBI,quilt,")
  expect reasons_for(orders.map(line => line[..]), [
    "SA,shell,PBI,A,110,64", "S,shell,PBI,Z,110,64",
  ])
    == [
      "no order here has that name; blank the label to let the piece be used",
      "it would meet B, but may belong to another batch",
      "it would meet C, but may belong to another batch",
      "it would meet D, but may belong to another batch",
      "it would meet 2 more orders",
    ]
}
