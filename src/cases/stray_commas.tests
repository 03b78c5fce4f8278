// A note may not hold what a stray comma could have pushed into it.
import server/scenarios
import ../main { expect_all_clear, expect_mistake }
import ../samples { noted }

const comma_hint = "is there a comma for a semicolon or a decimal point?"

test "an alteration that a comma pushed into the note stops the run" with scenarios {
  files = noted.files(
    ["A,42,P,G,sleeve +1, back length +3"],
    ["S1,shell,P,A,35,32,", "L1,liner,G,A,34.25,30,"],
  )
  expect_mistake(
    files,
    "orders.csv, line 2: the note has \"back length +3\", which is an alteration: {comma_hint}",
  )
}

test "a reading's decimals that a comma pushed into the note stop the run" with scenarios {
  files = noted.files(["A,42,P,G,,"], ["L1,liner,G,A,33.25,30,", "S1,shell,P,A,34,32,9"])
  expect_mistake(
    files,
    "inspection.csv, line 3: the note has \"9\", which is only a number: {comma_hint}",
  )
}

test "a note may mention a number or an alteration, and be quoted" with scenarios {
  files = noted.files(
    ["A,42,P,G,,Engine 4; PO 4471", `B,46,P,G,,"asked about sleeve +1; 2"" trim, yellow"`],
    [
      "S1,shell,P,A,34,32,sleeve +1",
      "L1,liner,G,A,33.25,30,",
      "S2,shell,P,B,35,32,bench 3",
      "L2,liner,G,B,34.25,30,",
    ],
  )
  expect_all_clear(files, """
    2 orders: 2 ready to ship, 0 ready after relabeling, 0 waiting for a remake

    READY TO SHIP
      Order  Size  Shell  Liner
      A      42    S1     L1
      B      46    S2     L2

    """)
}
