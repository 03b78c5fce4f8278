// The ranges for a remake.
import server/scenarios
import ../main { expect_all_clear, expect_work }
import ../samples { Maker, inches }

// The report on one order in size 42 that has no pieces.
fn both_remade(shell: Str, liner: Str) -> Text {
  """
    1 order: 0 ready to ship, 0 ready after relabeling, 1 waiting for a remake

    REMAKE
      A: new shell, size 42 in PBI, to fit the new liner
        make it to {shell}
        no shell was inspected with this label
      A: new liner, size 42 in Glide, to fit the new shell
        make it to {liner}
        no liner was inspected with this label

    """
}

test "two new layers share the room that their gap has" with scenarios {
  expect_work(
    inches.files(["A,42,PBI,Glide,"], []),
    both_remade(
      shell: "chest 49.75 to 50.25, sleeve 33.75 to 34.25, back length 31.5 to 32.5",
      liner: "chest 47.75 to 48.25, sleeve 33 to 33.5, back length 29.5 to 30.5",
    ),
  )
}

test "room that one new layer can't use goes to the other" with scenarios {
  maker = Maker {
    ..inches,
    allowances: ["chest,0.125,1,1,2.5", "sleeve,0.5,0,0.25,1.5", "back length,0.25,0.75,1.25,4"],
  }

  expect_work(
    maker.files(["A,42,PBI,Glide,"], []),
    both_remade(
      shell: "chest 49.875 to 50.375, sleeve 33.5 to 34, back length 31.75 to 32.75",
      liner: "chest 47.875 to 48.875, sleeve 32.75 to 33.25, back length 29.75 to 30.5",
    ),
  )
}

test "a gap with no room leaves each new layer one length" with scenarios {
  maker = Maker {
    ..inches,
    allowances: ["chest,0.5,0.5,1.5,2", "sleeve,0.25,0.5,0.75,0.75", "back length,0.5,0.5,2,2.25"],
  }

  expect_work(
    maker.files(["A,42,PBI,Glide,back length -1"], []),
    both_remade(
      shell: "chest 49.75 to 50, sleeve 34 to 34, back length 31 to 31.125",
      liner: "chest 48 to 48.25, sleeve 33.25 to 33.25, back length 28.875 to 29",
    ),
  )
}

test "each new layer's share is rounded down, last of all" with scenarios {
  maker = Maker {
    ..inches,
    allowances: [
      "chest,0.5,0.5,1.9375,2.0625",
      "sleeve,0.0001,0.5,0.7499,0.7503",
      "back length,0.5,0.5,1,3",
    ],
  }

  expect_work(
    maker.files(["A,42,PBI,Glide,"], []),
    both_remade(
      shell: "chest 49.9688 to 50.0312, sleeve 34 to 34.0002, back length 31.5 to 32.5",
      liner: "chest 47.9688 to 48.0312, sleeve 33.2499 to 33.25, back length 29.5 to 30.5",
    ),
  )
}

test "a fault, and a remake beside its mate, still give the whole allowance" with scenarios {
  files = inches.files(
    ["A,42,PBI,Glide,sleeve +2", "B,46,PBI,Glide,"],
    ["SA,shell,PBI,A,50,34,32", "LA,liner,Glide,A,48,33.25,30", "SB,shell,PBI,B,54,35,32"],
  )
  expect_work(files, """
    2 orders: 0 ready to ship, 0 ready after relabeling, 2 waiting for a remake

    REMAKE
      A: new shell, size 42 in PBI, to fit the new liner
        make it to chest 49.75 to 50.25, sleeve 35.75 to 36.25, back length 31.5 to 32.5
        shell SA: sleeve is 34, and A needs 35.75 to 36.5: the +2 alteration looks omitted
      A: new liner, size 42 in Glide, to fit the new shell
        make it to chest 47.75 to 48.25, sleeve 35 to 35.5, back length 29.5 to 30.5
        liner LA: sleeve is 33.25, and A needs 35 to 35.75: the +2 alteration looks omitted
      B: new liner, size 46 in Glide, to fit shell SB
        make it to chest 51.5 to 52.5, sleeve 34 to 34.75, back length 29.5 to 30.5
        no liner was inspected with this label

    SET ASIDE
      shell SA, labeled A
        sleeve is 34, and A needs 35.75 to 36.5: the +2 alteration looks omitted
        it meets no other order
      liner LA, labeled A
        sleeve is 33.25, and A needs 35 to 35.75: the +2 alteration looks omitted
        it meets no other order

    """)
}

test "a coat that meets its order and fits is cleared, even outside a remake's ranges"
    with scenarios {
  files = inches.files(
    ["A,42,PBI,Glide,", "B,42,PBI,Glide,", "C,42,PBI,Glide,"],
    [
      "SA,shell,PBI,A,50.25,34.25,32.5", "LA,liner,Glide,A,47.75,33,29.5",
      "SB,shell,PBI,B,49.75,33.75,31.5", "LB,liner,Glide,B,48.25,33.5,30.5",
      "SC,shell,PBI,C,50.5,34.5,32", "LC,liner,Glide,C,48.5,33.75,30",
    ],
  )
  expect_all_clear(files, """
    3 orders: 3 ready to ship, 0 ready after relabeling, 0 waiting for a remake

    READY TO SHIP
      Order  Size  Shell  Liner
      A      42    SA     LA
      B      42    SB     LB
      C      42    SC     LC

    """)
}
