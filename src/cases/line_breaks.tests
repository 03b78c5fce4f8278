// No line is read as part of another.
import server/scenarios
import ../main { expect_mistake }
import ../samples { noted }

const open_quote = "a quote isn't closed on this line, and a cell can't hold a line break"

test "two ditto marks stop the run, and don't hide an order" with scenarios {
  files = noted.files(
    ["A,42,P,G,,Engine 4", "B,42,P,G,,\"", "C,46,P,G,,\"\n"],
    [
      "S1,shell,P,A,34,32,", "L1,liner,G,A,33.25,30,", "S2,shell,P,B,34,32,",
      "L2,liner,G,B,33.25,30,",
    ],
  )
  expect_mistake(files, "orders.csv, line 3: {open_quote}")
}

test "two ditto marks stop the run, and don't hide a piece" with scenarios {
  files = noted.files(
    ["A,42,P,G,,"],
    ["S1,shell,P,A,34,32,bench 3", "L1,liner,G,A,33.25,30,\"", "L2,liner,G,,33.25,30,\""],
  )
  expect_mistake(files, "inspection.csv, line 3: {open_quote}")
}
