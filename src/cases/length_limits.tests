// An order's layers fit each other, and each length that it allows is above 0 and at most a
// million.
import server/scenarios
import ../main { expect_mistake, expect_work }
import ../samples { Maker, chest_and_sleeve }

// Nobody orders size 38.
const short_hem = Maker {
  allowances: ["hem,0.5,0.5,0.5,1"],
  chart: ["42,shell,1", "42,liner,0.5", "38,shell,0.75", "38,liner,0.25"],
}

test "an order whose allowance reaches 0 or passes a million stops the run" with scenarios {
  (alterations, problem) = each(
    ("", "the liner's hem could be 0 to 1"),
    ("hem -0.25", "the liner's hem could be -0.25 to 0.75"),
    ("hem +999998.5001", "the shell's hem could be 999999.0001 to 1000000.0001"),
  )
  expect_mistake(
    short_hem.files(["A,42,P,G,{alterations}"], ["S1,shell,P,A,0.5"]),
    "orders.csv, line 2: {problem}, and a reading has to be more than 0 and at most a million",
  )
}

test "an alteration can lift a range above 0, and an unused size needn't be" with scenarios {
  expect_work(short_hem.files(["A,42,P,G,hem +0.0001"], ["S1,shell,P,A,0.5001"]), """
    1 order: 0 ready to ship, 0 ready after relabeling, 1 waiting for a remake

    REMAKE
      A: new liner, size 42 in G, to fit shell S1
        make it to hem 0.0001 to 0.0001
        no liner was inspected with this label

    """)
}

test "an order whose own layers don't fit stops the run" with scenarios {
  files = chest_and_sleeve.files(
    ["A,42,PBI,Glide,", "B,42,PBI,Glide,liner sleeve -0.75"],
    ["SA,shell,PBI,A,50,34", "LA,liner,Glide,A,48,33.25"],
  )
  expect_mistake(
    files,
    "orders.csv, line 3: the alterations leave a sleeve gap of 1.5, and the allowance is 0.25 to 1.25",
  )
}

test "an alteration that leaves no length stops the run" with scenarios {
  files = chest_and_sleeve.files(
    ["A,42,PBI,Glide,sleeve -33.25"],
    ["SA,shell,PBI,A,50,34", "LA,liner,Glide,A,48,33.25"],
  )
  expect_mistake(files, "orders.csv, line 2: the alteration leaves no sleeve")
}
