// These run the real main on a simulated machine.
import server/scenarios { CommandResult, run_command, write_file }
import ./samples { Maker, chest_and_sleeve, inches, metric }

const arguments = "orders.csv inspection.csv --chart chart.csv --allowances allowances.csv"
const rework_arguments = "{arguments} --rework rework.csv"

fn with_files(files: Files, scene: fn()) {
  var disk: List<(Str, Str)> = [
    ("allowances.csv", files.allowances[..]),
    ("chart.csv", files.chart[..]),
    ("orders.csv", files.orders[..]),
    ("inspection.csv", files.inspection[..]),
  ]
  if files.rework is some(text) { disk.push(("rework.csv", text[..])) }
  scenarios.run(main, autostart: false, files: disk.map(x => (x.0, x.1.bytes)), scene)
}

fn expect_result(files: Files, expected: CommandResult) {
  command = if files.rework is none { arguments } else { rework_arguments }
  with_files(files, () => { expect run_command(command) == expected })
}

fn expect_all_clear(files: Files, stdout: Str) {
  expect_result(files, CommandResult { exit_code: 0, stdout })
}

fn expect_work(files: Files, stdout: Str) {
  expect_result(files, CommandResult { exit_code: 1, stdout })
}

fn expect_mistake(files: Files, message: Str) {
  expect_result(files, CommandResult { exit_code: 2, stderr: "coats: {message}\n" })
}

const one_order: List<Str> = ["A,M,PBI,quilt,sleeve +3"]
const its_pieces: List<Str> = ["S1,shell,PBI,A,110,67", "L1,liner,quilt,A,104,65"]

test "a batch that passes exits with 0" with scenarios {
  expect_all_clear(metric.files(one_order, its_pieces), """
    1 order: 1 ready to ship, 0 ready after relabeling, 0 waiting for a remake

    READY TO SHIP
      Order  Size  Shell  Liner
      A      M     S1     L1

    """)
}

test "a remake, a relabeling or a piece left over exits with 1" with scenarios {
  pieces: List<Str> = each(
    [its_pieces[0]],
    [its_pieces[0], "L1,liner,quilt,,104,65"],
    [its_pieces[0], its_pieces[1], "L2,liner,quilt,,104,65"],
  )
  with_files(metric.files(one_order, pieces), () => {
    expect run_command(arguments).exit_code == 1
  })
}

test "a mistake is reported by file and line, and nothing is cleared" with scenarios {
  good = metric.files(one_order, its_pieces)
  (files, message) = each(
    (Files { ..good, allowances: "" }, "allowances.csv, line 1: there's no column \"measurement\""),
    (
      Files { ..good, chart: "size,layer,chest" },
      "chart.csv, line 1: there's no column \"sleeve\"",
    ),
    (metric.files(["A,XL,PBI,quilt,"], []), "orders.csv, line 2: size XL isn't in the chart"),
    (
      metric.files(one_order, [its_pieces[0], "L1,liner,quilt,A,,65"]),
      "inspection.csv, line 3: chest is blank",
    ),
  )
  expect_mistake(files, message)
}

test "a missing file or option exits with 2" with scenarios {
  with_files(metric.files([], []), () => {
    expect run_command(arguments.replace("chart.csv", "x"))
      == CommandResult { exit_code: 2, stderr: "coats: x: no such file or folder\n" }
    expect run_command(rework_arguments)
      == CommandResult { exit_code: 2, stderr: "coats: rework.csv: no such file or folder\n" }
    expect run_command("orders.csv inspection.csv").exit_code == 2
  })
}

const example_report: [u8] = embed "../example/report.txt"
const example_files: [(Str, [u8])] = embed "../example/"

test "the example has each kind of finding" with scenarios {
  scenarios.run(main, autostart: false, files: example_files, () => {
    expect run_command(arguments)
      == CommandResult { exit_code: 1, stdout: example_report.utf8_lossy() }
  })
}

const example_rework_report: [u8] = embed "../example/rework-report.txt"

test "with the example's rework file, a liner is saved" with scenarios {
  scenarios.run(main, autostart: false, files: example_files, () => {
    expect run_command(rework_arguments)
      == CommandResult { exit_code: 1, stdout: example_rework_report.utf8_lossy() }
  })
}

test "a byte that isn't UTF-8 is reported by its file and line, wherever it is" with scenarios {
  (name, contents) = each(example_files.filter(file => file.0.ends_with(".csv")))
  scenarios.run(main, autostart: false, files: example_files, () => {
    for at in 0..=contents.size by 7 {
      write_file(name, concat([contents[..at], [u8(0xbd)], contents[at..]]))
      line = contents[..at].count(byte => byte == '\n') + 1
      stderr = "coats: {name}, line {line}: this isn't UTF-8, so save the file as UTF-8 CSV\n"
      command = if name == "rework.csv" { rework_arguments } else { arguments }
      expect run_command(command) == CommandResult { exit_code: 2, stderr }
    }
  })
}

test "a switched piece of another size isn't blamed for an omitted alteration" with scenarios {
  files = inches.files(
    ["A,42,PBI,Glide,", "B,46,PBI,Glide,back length +3"],
    [
      "SA,shell,PBI,B,50,34,32", "LA,liner,Glide,A,48,33.25,30", "SB,shell,PBI,A,54,35,35",
      "LB,liner,Glide,B,52,34.25,33",
    ],
  )
  expect_work(files, """
    2 orders: 0 ready to ship, 2 ready after relabeling, 0 waiting for a remake

    RELABEL
      shell SA, labeled B: relabel as A
        its label looks switched with that of shell SB
        chest is 50, and B needs 53.5 to 54.5
        sleeve is 34, and B needs 34.75 to 35.5
        back length is 32, and B needs 34.5 to 35.5
      shell SB, labeled A: relabel as B
        its label looks switched with that of shell SA
        chest is 54, and A needs 49.5 to 50.5
        sleeve is 35, and A needs 33.75 to 34.5
        back length is 35, and A needs 31.5 to 32.5

    READY TO SHIP AFTER RELABELING
      Order  Size  Shell  Liner
      A      42    SA     LA
      B      46    SB     LB

    """)
}

test "a switched piece isn't blamed, even if an omitted alteration would explain it"
    with scenarios {
  files = inches.files(
    ["A,42,PBI,Glide,", "B,42,PBI,Glide,sleeve +2"],
    [
      "SA,shell,PBI,B,50,34,32", "LA,liner,Glide,A,48,33.25,30", "SB,shell,PBI,A,50,36,32",
      "LB,liner,Glide,B,48,35.25,30",
    ],
  )
  expect_work(files, """
    2 orders: 0 ready to ship, 2 ready after relabeling, 0 waiting for a remake

    RELABEL
      shell SA, labeled B: relabel as A
        its label looks switched with that of shell SB
        sleeve is 34, and B needs 35.75 to 36.5
      shell SB, labeled A: relabel as B
        its label looks switched with that of shell SA
        sleeve is 36, and A needs 33.75 to 34.5

    READY TO SHIP AFTER RELABELING
      Order  Size  Shell  Liner
      A      42    SA     LA
      B      42    SB     LB

    """)
}

test "an omitted alteration is only blamed where it explains every fault" with scenarios {
  files = inches.files(
    [
      "A,42,PBI,Glide,sleeve +2; back length -2",
      "B,46,PBI,Glide,sleeve +2",
      "C,50,Nomex,Glide,sleeve -1",
    ],
    [
      "SA,shell,PBI,A,50,34,32", "LA,liner,Glide,A,48,35.25,28", "SB,shell,PBI,B,54.625,35,32",
      "LB,liner,Glide,B,52,36.25,30", "SC,shell,PBI,C,58,36,35", "LC,liner,Glide,C,56,34.25,33",
    ],
  )
  expect_work(files, """
    3 orders: 0 ready to ship, 0 ready after relabeling, 3 waiting for a remake

    REMAKE
      A: new shell, size 42 in PBI, to fit liner LA
        make it to chest 49.5 to 50.5, sleeve 35.75 to 36.5, back length 29.5 to 30.5
        shell SA: sleeve is 34, and A needs 35.75 to 36.5: the +2 alteration looks omitted
        shell SA: back length is 32, and A needs 29.5 to 30.5: the -2 alteration looks omitted
      B: new shell, size 46 in PBI, to fit liner LB
        make it to chest 53.5 to 54.5, sleeve 36.75 to 37.5, back length 31.5 to 32.5
        shell SB: chest is 54.625, and B needs 53.5 to 54.5
        shell SB: sleeve is 35, and B needs 36.75 to 37.5
      C: new shell, size 50 in Nomex, to fit liner LC
        make it to chest 57.5 to 58.5, sleeve 34.75 to 35.5, back length 34.5 to 35.5
        shell SC: the fabric is PBI, and C needs Nomex
        shell SC: sleeve is 36, and C needs 34.75 to 35.5

    SET ASIDE
      shell SA, labeled A
        sleeve is 34, and A needs 35.75 to 36.5: the +2 alteration looks omitted
        back length is 32, and A needs 29.5 to 30.5: the -2 alteration looks omitted
        it meets no other order
      shell SB, labeled B
        chest is 54.625, and B needs 53.5 to 54.5
        sleeve is 35, and B needs 36.75 to 37.5
        it meets no other order
      shell SC, labeled C
        the fabric is PBI, and C needs Nomex
        sleeve is 36, and C needs 34.75 to 35.5
        it meets no other order

    """)
}

test "a plain switch of shells is made, though a third order's shell would do as well"
    with scenarios {
  files = inches.files(
    ["A,42,PBI,Glide,", "B,46,PBI,Glide,", "C,42,PBI,Glide,sleeve +2"],
    [
      "SA,shell,PBI,B,50,34,32", "LA,liner,Glide,A,48,33.25,30", "SB,shell,PBI,A,54,35,32",
      "LB,liner,Glide,B,52,34.25,30", "SC,shell,PBI,C,50,34,32", "LC,liner,Glide,C,48,35.25,30",
    ],
  )
  expect_work(files, """
    3 orders: 0 ready to ship, 2 ready after relabeling, 1 waiting for a remake

    RELABEL
      shell SA, labeled B: relabel as A
        its label looks switched with that of shell SB
        chest is 50, and B needs 53.5 to 54.5
        sleeve is 34, and B needs 34.75 to 35.5
      shell SB, labeled A: relabel as B
        its label looks switched with that of shell SA
        chest is 54, and A needs 49.5 to 50.5
        sleeve is 35, and A needs 33.75 to 34.5

    READY TO SHIP AFTER RELABELING
      Order  Size  Shell  Liner
      A      42    SA     LA
      B      46    SB     LB

    REMAKE
      C: new shell, size 42 in PBI, to fit liner LC
        make it to chest 49.5 to 50.5, sleeve 35.75 to 36.5, back length 31.5 to 32.5
        shell SC: sleeve is 34, and C needs 35.75 to 36.5: the +2 alteration looks omitted

    SET ASIDE
      shell SC, labeled C
        sleeve is 34, and C needs 35.75 to 36.5: the +2 alteration looks omitted
        it would meet A, but A has shell SA

    """)
}

test "a plain switch of liners is made, and the third liner goes where it's needed" with scenarios {
  files = inches.files(
    ["A,42,PBI,Glide,", "B,46,PBI,Glide,", "C,42,PBI,Glide,sleeve +2", "D,42,Nomex,Glide,"],
    [
      "SA,shell,PBI,A,50,34,32", "LA,liner,Glide,B,48,33.25,30", "SB,shell,PBI,B,54,35,32",
      "LB,liner,Glide,A,52,34.25,30", "SC,shell,PBI,C,50,36,32", "LC,liner,Glide,C,48,33.25,30",
      "SD,shell,Nomex,D,50,34,32",
    ],
  )
  expect_work(files, """
    4 orders: 0 ready to ship, 3 ready after relabeling, 1 waiting for a remake

    RELABEL
      liner LA, labeled B: relabel as A
        its label looks switched with that of liner LB
        chest is 48, and B needs 51.5 to 52.5
        sleeve is 33.25, and B needs 34 to 34.75
      liner LB, labeled A: relabel as B
        its label looks switched with that of liner LA
        chest is 52, and A needs 47.5 to 48.5
        sleeve is 34.25, and A needs 33 to 33.75
      liner LC, labeled C: relabel as D
        sleeve is 33.25, and C needs 35 to 35.75: the +2 alteration looks omitted

    READY TO SHIP AFTER RELABELING
      Order  Size  Shell  Liner
      A      42    SA     LA
      B      46    SB     LB
      D      42    SD     LC

    REMAKE
      C: new liner, size 42 in Glide, to fit shell SC
        make it to chest 47.5 to 48.5, sleeve 35 to 35.75, back length 29.5 to 30.5
        liner LC: sleeve is 33.25, and C needs 35 to 35.75: the +2 alteration looks omitted

    """)
}

test "a plain switch isn't made at the cost of a coat" with scenarios {
  files = inches.files(
    [
      "A,42,PBI,Glide,",
      "B,46,PBI,Glide,",
      "C,42,PBI,Glide,sleeve +2",
      "D,42,PBI,Glide,sleeve +0.5",
    ],
    [
      "SA,shell,PBI,B,50,34.5,32", "LA,liner,Glide,A,48,33.25,30", "SB,shell,PBI,A,54,35,32",
      "LB,liner,Glide,B,52,34.25,30", "SC,shell,PBI,C,50,34,32", "LC,liner,Glide,C,48,35.25,30",
      "LD,liner,Glide,D,48,33.75,30",
    ],
  )
  expect_work(files, """
    4 orders: 0 ready to ship, 3 ready after relabeling, 1 waiting for a remake

    RELABEL
      shell SC, labeled C: relabel as A
        sleeve is 34, and C needs 35.75 to 36.5: the +2 alteration looks omitted
      shell SB, labeled A: relabel as B
        chest is 54, and A needs 49.5 to 50.5
        sleeve is 35, and A needs 33.75 to 34.5
      shell SA, labeled B: relabel as D
        chest is 50, and B needs 53.5 to 54.5
        sleeve is 34.5, and B needs 34.75 to 35.5

    READY TO SHIP AFTER RELABELING
      Order  Size  Shell  Liner
      A      42    SC     LA
      B      46    SB     LB
      D      42    SA     LD

    REMAKE
      C: new shell, size 42 in PBI, to fit liner LC
        make it to chest 49.5 to 50.5, sleeve 35.75 to 36.5, back length 31.5 to 32.5
        shell SC: sleeve is 34, and C needs 35.75 to 36.5: the +2 alteration looks omitted

    """)
}

// The report on one order in size 42 that has no pieces.
fn both_remade(shell: Str, liner: Str) -> Text {
  """
    1 order: 0 ready to ship, 0 ready after relabeling, 1 waiting for a remake

    REMAKE
      A: new shell, size 42 in PBI, to fit the new liner
        make it to {shell}
        no shell was inspected with this label
      A: new liner, size 42 in Glide, to fit the new shell
        make it to {liner}
        no liner was inspected with this label

    """
}

test "two new layers share the room that their gap has" with scenarios {
  expect_work(
    inches.files(["A,42,PBI,Glide,"], []),
    both_remade(
      shell: "chest 49.75 to 50.25, sleeve 33.75 to 34.25, back length 31.5 to 32.5",
      liner: "chest 47.75 to 48.25, sleeve 33 to 33.5, back length 29.5 to 30.5",
    ),
  )
}

test "room that one new layer can't use goes to the other" with scenarios {
  maker = Maker {
    ..inches,
    allowances: ["chest,0.125,1,1,2.5", "sleeve,0.5,0,0.25,1.5", "back length,0.25,0.75,1.25,4"],
  }

  expect_work(
    maker.files(["A,42,PBI,Glide,"], []),
    both_remade(
      shell: "chest 49.875 to 50.375, sleeve 33.5 to 34, back length 31.75 to 32.75",
      liner: "chest 47.875 to 48.875, sleeve 32.75 to 33.25, back length 29.75 to 30.5",
    ),
  )
}

test "a gap with no room leaves each new layer one length" with scenarios {
  maker = Maker {
    ..inches,
    allowances: ["chest,0.5,0.5,1.5,2", "sleeve,0.25,0.5,0.75,0.75", "back length,0.5,0.5,2,2.25"],
  }

  expect_work(
    maker.files(["A,42,PBI,Glide,back length -1"], []),
    both_remade(
      shell: "chest 49.75 to 50, sleeve 34 to 34, back length 31 to 31.125",
      liner: "chest 48 to 48.25, sleeve 33.25 to 33.25, back length 28.875 to 29",
    ),
  )
}

test "each new layer's share is rounded down, last of all" with scenarios {
  maker = Maker {
    ..inches,
    allowances: [
      "chest,0.5,0.5,1.9375,2.0625",
      "sleeve,0.0001,0.5,0.7499,0.7503",
      "back length,0.5,0.5,1,3",
    ],
  }

  expect_work(
    maker.files(["A,42,PBI,Glide,"], []),
    both_remade(
      shell: "chest 49.9688 to 50.0312, sleeve 34 to 34.0002, back length 31.5 to 32.5",
      liner: "chest 47.9688 to 48.0312, sleeve 33.2499 to 33.25, back length 29.5 to 30.5",
    ),
  )
}

test "a fault, and a remake beside a held piece, still give the whole allowance" with scenarios {
  files = inches.files(
    ["A,42,PBI,Glide,sleeve +2", "B,46,PBI,Glide,"],
    ["SA,shell,PBI,A,50,34,32", "LA,liner,Glide,A,48,33.25,30", "SB,shell,PBI,B,54,35,32"],
  )
  expect_work(files, """
    2 orders: 0 ready to ship, 0 ready after relabeling, 2 waiting for a remake

    REMAKE
      A: new shell, size 42 in PBI, to fit the new liner
        make it to chest 49.75 to 50.25, sleeve 35.75 to 36.25, back length 31.5 to 32.5
        shell SA: sleeve is 34, and A needs 35.75 to 36.5: the +2 alteration looks omitted
      A: new liner, size 42 in Glide, to fit the new shell
        make it to chest 47.75 to 48.25, sleeve 35 to 35.5, back length 29.5 to 30.5
        liner LA: sleeve is 33.25, and A needs 35 to 35.75: the +2 alteration looks omitted
      B: new liner, size 46 in Glide, to fit shell SB
        make it to chest 51.5 to 52.5, sleeve 34 to 34.75, back length 29.5 to 30.5
        no liner was inspected with this label

    SET ASIDE
      shell SA, labeled A
        sleeve is 34, and A needs 35.75 to 36.5: the +2 alteration looks omitted
        it meets no other order
      liner LA, labeled A
        sleeve is 33.25, and A needs 35 to 35.75: the +2 alteration looks omitted
        it meets no other order

    """)
}

test "a coat that meets its order and fits is cleared, even outside a remake's ranges"
    with scenarios {
  files = inches.files(
    ["A,42,PBI,Glide,", "B,42,PBI,Glide,", "C,42,PBI,Glide,"],
    [
      "SA,shell,PBI,A,50.25,34.25,32.5", "LA,liner,Glide,A,47.75,33,29.5",
      "SB,shell,PBI,B,49.75,33.75,31.5", "LB,liner,Glide,B,48.25,33.5,30.5",
      "SC,shell,PBI,C,50.5,34.5,32", "LC,liner,Glide,C,48.5,33.75,30",
    ],
  )
  expect_all_clear(files, """
    3 orders: 3 ready to ship, 0 ready after relabeling, 0 waiting for a remake

    READY TO SHIP
      Order  Size  Shell  Liner
      A      42    SA     LA
      B      42    SB     LB
      C      42    SC     LC

    """)
}

test "if only the search for switches ran out, no saving is suggested" with scenarios {
  tight = Maker {
    ..chest_and_sleeve,
    allowances: ["chest,0.5,0.5,1.75,2.25", "sleeve,0.5,0.5,0.5,1"],
  }

  files = tight.files(
    [
      "O1,42,PBI,Glide,chest +1",
      "O2,42,PBI,Glide,",
      "O3,42,PBI,Glide,",
      "O4,42,PBI,Glide,",
      "O5,42,PBI,Glide,chest -0.5",
      "O6,42,PBI,Glide,chest +0.5; sleeve -0.5",
      "O7,42,PBI,Glide,",
      "O8,42,PBI,Glide,chest +0.5",
      "O9,42,PBI,Glide,chest +0.5",
      "O10,42,PBI,Glide,",
    ],
    [
      "S1,shell,PBI,O1,50.5,34", "S2,shell,PBI,O2,50.5,34", "S3,shell,PBI,O3,50.25,34.5",
      "S4,shell,PBI,O8,50.5,33.75", "S5,shell,PBI,O6,49.75,34.25", "S6,shell,PBI,O5,51,33.25",
      "S7,shell,PBI,O7,50,33.75", "S8,shell,PBI,O4,50.25,34.5", "S9,shell,PBI,O10,50.5,34",
      "S10,shell,PBI,O9,50,34.25", "L1,liner,Glide,O1,48.75,33", "L2,liner,Glide,O2,48,33",
      "L3,liner,Glide,O5,47.5,33.5", "L4,liner,Glide,O3,48.25,33.5", "L5,liner,Glide,O7,47,33.5",
      "L6,liner,Glide,O6,48,32.5", "L7,liner,Glide,O10,47.75,33.5", "L8,liner,Glide,O9,48.75,33.25",
      "L9,liner,Glide,O8,48.25,33.5", "L10,liner,Glide,O4,48,33.25",
    ],
  )

  with_files(files, () => {
    run = run_command(arguments)
    expect run.exit_code == 1 and run.stdout.count(": relabel as ") == 5
    expect run.stdout.lines()[1]
      == "The search stopped early for 8 orders. No plan is better, but a switched label may have been missed."
  })
}

test "of two pairs that pass, the coat is the nearer, even if that costs a remake" with scenarios {
  files = inches.files(
    ["A,42,PBI,Glide,", "B,42,PBI,Glide,chest +0.5"],
    [
      "S1,shell,PBI,A,49.75,34,32", "S2,shell,PBI,A,50.125,34,32", "LA,liner,Glide,A,48,33.25,30",
      "LB,liner,Glide,B,48.5,33.25,30",
    ],
  )
  expect_work(files, """
    2 orders: 1 ready to ship, 0 ready after relabeling, 1 waiting for a remake

    READY TO SHIP
      Order  Size  Shell  Liner
      A      42    S2     LA

    REMAKE
      B: new shell, size 42 in PBI, to fit liner LB
        make it to chest 50 to 51, sleeve 33.75 to 34.5, back length 31.5 to 32.5
        no shell was inspected with this label

    SET ASIDE
      shell S1, labeled A
        it meets A, but A has shell S2
        it meets no other order

    """)
}

test "a mistake in the rework file is reported by its line, and nothing is cleared" with scenarios {
  files = chest_and_sleeve.files(
    ["A,42,PBI,Glide,"],
    ["S1,shell,PBI,A,50.5,34.5", "L1,liner,Glide,A,48,33.25"],
    rework: ["shell,sleeve,2,0", "liner,sleeve,2,0", "Shell,Sleeve,1,0.5"],
  )
  expect_mistake(files, "rework.csv, line 4: shell Sleeve is listed twice")
}

test "a sleeve is shortened as far as its limit, and remade if that's not enough" with scenarios {
  files = chest_and_sleeve.files(
    [
      "A,42,PBI,Glide,",
      "B,42,PBI,Glide,sleeve -1.5",
      "C,46,PBI,Glide,sleeve -2.5",
      "D,46,Nomex,Quilt,sleeve -2.5",
    ],
    [
      "S1,shell,PBI,A,50.25,34.25", "L1,liner,Glide,A,48,33.25", "S2,shell,PBI,B,50,32.5",
      "L2,liner,Glide,B,48,33.25", "S3,shell,PBI,C,54,32.5", "L3,liner,Glide,C,52,34.25",
      "S4,shell,Nomex,D,54,32.5", "L4,liner,Quilt,D,52,34.375",
    ],
    rework: ["liner,sleeve,2,0"],
  )
  expect_work(files, """
    4 orders: 1 ready to ship, 0 ready after relabeling, 2 waiting for rework, 1 waiting for a remake

    READY TO SHIP
      Order  Size  Shell  Liner
      A      42    S1     L1

    REWORK
      B: liner L2, to fit shell S2
        shorten sleeve from 33.25 to between 31.5 and 32.25
        sleeve is 33.25, and B needs 31.5 to 32.25: the -1.5 alteration looks omitted
      C: liner L3, to fit shell S3
        shorten sleeve from 34.25 to between 32.25 and 32.25
        sleeve is 34.25, and C needs 31.5 to 32.25: the -2.5 alteration looks omitted

    REMAKE
      D: new liner, size 46 in Quilt, to fit shell S4
        make it to chest 51.5 to 52.5, sleeve 31.5 to 32.25
        liner L4: sleeve is 34.375, and D needs 31.5 to 32.25: the -2.5 alteration looks omitted

    SET ASIDE
      liner L4, labeled D
        sleeve is 34.375, and D needs 31.5 to 32.25: the -2.5 alteration looks omitted
        it meets no other order

    """)
}

test "a rework and a remake in one measurement share the gap's room, and wait for the remake"
    with scenarios {
  files = chest_and_sleeve.files(
    ["A,42,PBI,Glide,sleeve -1.5", "B,46,PBI,Glide,"],
    ["S1,shell,PBI,A,50.25,34", "L1,liner,Glide,A,46,31.75", "L2,liner,Glide,B,52,36.2499"],
    rework: ["shell,sleeve,2,0", "liner,sleeve,2,0"],
  )
  expect_work(files, """
    2 orders: 0 ready to ship, 0 ready after relabeling, 0 waiting for rework, 2 waiting for a remake

    REWORK
      A: shell S1, to fit the new liner
        shorten sleeve from 34 to between 32.375 and 32.875
        sleeve is 34, and A needs 32.25 to 33: the -1.5 alteration looks omitted
      B: liner L2, to fit the new shell
        shorten sleeve from 36.2499 to between 34.2499 and 34.625
        sleeve is 36.2499, and B needs 34 to 34.75

    REMAKE
      A: new liner, size 42 in Glide, to fit shell S1
        make it to chest 47.75 to 48.5, sleeve 31.625 to 32.125
        liner L1: chest is 46, and A needs 47.5 to 48.5
      B: new shell, size 46 in PBI, to fit liner L2
        make it to chest 53.5 to 54.5, sleeve 34.875 to 35.4999
        no shell was inspected with this label

    SET ASIDE
      liner L1, labeled A
        chest is 46, and A needs 47.5 to 48.5
        it meets no other order

    """)
}

test "with nothing to rework, the first line still has four counts" with scenarios {
  files = chest_and_sleeve.files(
    ["A,42,PBI,Glide,"],
    ["S1,shell,PBI,A,50.5,34.5", "L1,liner,Glide,A,48,33.25"],
    rework: ["shell,sleeve,2,0", "liner,sleeve,2,0"],
  )
  expect_all_clear(files, """
    1 order: 1 ready to ship, 0 ready after relabeling, 0 waiting for rework, 0 waiting for a remake

    READY TO SHIP
      Order  Size  Shell  Liner
      A      42    S1     L1

    """)
}

test "a gap is mended in the liner if that will do, or else in the shell alone" with scenarios {
  files = chest_and_sleeve.files(
    ["A,42,PBI,Glide,", "B,42,Nomex,Quilt,", "C,46,PBI,Glide,"],
    [
      "S1,shell,PBI,A,50,33.75", "L1,liner,Glide,A,48,33.75", "S2,shell,Nomex,B,49.5,34",
      "L2,liner,Quilt,B,48.5,33.25", "S3,shell,PBI,C,53.5,34.75", "L3,liner,Glide,C,52.5,34.75",
    ],
    rework: ["shell,chest,0,0.75", "shell,sleeve,1,0.5", "liner,sleeve,1,0"],
  )
  expect_work(files, """
    3 orders: 0 ready to ship, 0 ready after relabeling, 3 waiting for rework, 0 waiting for a remake

    REWORK
      A: liner L1, to fit shell S1
        shorten sleeve from 33.75 to between 33 and 33.5
      B: shell S2, to fit liner L2
        lengthen chest from 49.5 to between 50 and 50.25
      C: shell S3, to fit liner L3
        lengthen chest from 53.5 to between 54 and 54.25
        lengthen sleeve from 34.75 to between 35 and 35.25

    """)
}

test "two layers reworked in one measurement share the gap's room" with scenarios {
  files = chest_and_sleeve.files(
    ["A,42,PBI,Glide,sleeve -1.5", "B,42,Nomex,Quilt,sleeve -2.5"],
    [
      "L2,liner,Quilt,B,48,32.5", "S2,shell,Nomex,B,50,33.875", "S1,shell,PBI,A,50,34",
      "L1,liner,Glide,A,48,33.25",
    ],
    rework: ["shell,sleeve,2,0", "liner,sleeve,2,0"],
  )
  expect_work(files, """
    2 orders: 0 ready to ship, 0 ready after relabeling, 2 waiting for rework, 0 waiting for a remake

    REWORK
      A: shell S1, to fit liner L1
        shorten sleeve from 34 to between 32.375 and 32.875
        sleeve is 34, and A needs 32.25 to 33: the -1.5 alteration looks omitted
      A: liner L1, to fit shell S1
        shorten sleeve from 33.25 to between 31.625 and 32.125
        sleeve is 33.25, and A needs 31.5 to 32.25: the -1.5 alteration looks omitted
      B: shell S2, to fit liner L2
        shorten sleeve from 33.875 to between 31.875 and 31.9375
        sleeve is 33.875, and B needs 31.25 to 32: the -2.5 alteration looks omitted
      B: liner L2, to fit shell S2
        shorten sleeve from 32.5 to between 30.6875 and 31.25
        sleeve is 32.5, and B needs 30.5 to 31.25

    """)
}

test "a switch comes before rework, and no piece is reworked in another fabric or without its label"
    with scenarios {
  files = chest_and_sleeve.files(
    ["A,42,PBI,Glide,sleeve +1", "B,42,PBI,Glide,", "C,46,PBI,Glide,", "D,46,Nomex,Quilt,"],
    [
      "S1,shell,PBI,A,50,34", "L1,liner,Glide,A,48,34.25", "S2,shell,PBI,B,50,35",
      "L2,liner,Glide,B,48,33.25", "S3,shell,Armor,C,54,36", "L3,liner,Glide,C,52,34.25",
      "S4,shell,Nomex,,54,36", "L4,liner,Quilt,D,52,34.25",
    ],
    rework: ["shell,sleeve,2,1"],
  )
  expect_work(files, """
    4 orders: 0 ready to ship, 2 ready after relabeling, 0 waiting for rework, 2 waiting for a remake

    RELABEL
      shell S2, labeled B: relabel as A
        its label looks switched with that of shell S1
        sleeve is 35, and B needs 33.75 to 34.5
      shell S1, labeled A: relabel as B
        its label looks switched with that of shell S2
        sleeve is 34, and A needs 34.75 to 35.5

    READY TO SHIP AFTER RELABELING
      Order  Size  Shell  Liner
      A      42    S2     L1
      B      42    S1     L2

    REMAKE
      C: new shell, size 46 in PBI, to fit liner L3
        make it to chest 53.5 to 54.5, sleeve 34.75 to 35.5
        shell S3: the fabric is Armor, and C needs PBI
        shell S3: sleeve is 36, and C needs 34.75 to 35.5
      D: new shell, size 46 in Nomex, to fit liner L4
        make it to chest 53.5 to 54.5, sleeve 34.75 to 35.5
        no shell was inspected with this label

    SET ASIDE
      shell S3, labeled C
        the fabric is Armor, and C needs PBI
        sleeve is 36, and C needs 34.75 to 35.5
        it meets no other order
      shell S4, with no label
        it meets no other order

    """)
}

test "a spare piece goes where rework can't help" with scenarios {
  files = chest_and_sleeve.files(
    ["A,42,PBI,Glide,", "B,42,Nomex,Glide,"],
    [
      "S1,shell,PBI,A,50,34", "L1,liner,Glide,A,48,34.5", "S2,shell,Nomex,B,50,35",
      "L2,liner,Glide,B,46,33.25", "L3,liner,Glide,,48,33.5",
    ],
    rework: ["shell,sleeve,2,0", "liner,sleeve,2,0"],
  )
  expect_work(files, """
    2 orders: 0 ready to ship, 0 ready after relabeling, 2 waiting for rework, 0 waiting for a remake

    RELABEL
      liner L3, with no label: relabel as B

    REWORK
      A: liner L1, to fit shell S1
        shorten sleeve from 34.5 to between 33 and 33.75
        sleeve is 34.5, and A needs 33 to 33.75
      B: shell S2, to fit liner L3
        shorten sleeve from 35 to between 33.75 and 34.5
        sleeve is 35, and B needs 33.75 to 34.5

    SET ASIDE
      liner L2, labeled B
        chest is 46, and B needs 47.5 to 48.5
        it meets no other order

    """)
}

// The gaps have room to alter just one layer.
const roomy = Maker {
  allowances: ["sleeve,0.25,0.25,0.25,2", "back length,0.5,0.5,0.5,3.5"],
  chart: ["42,shell,34,32", "42,liner,33,30"],
}

test "coats with just one layer altered, or each by its own amount, ship" with scenarios {
  files = roomy.files(
    [
      "A,42,PBI,Glide,liner sleeve -0.75",
      "B,42,PBI,Glide,SHELL  Back Length +1; sleeve +1",
      "C,42,PBI,Glide,shell sleeve +1.5; liner sleeve +1",
    ],
    [
      "S1,shell,PBI,A,34,32", "L1,liner,Glide,A,32.25,30", "S2,shell,PBI,B,35,33",
      "L2,liner,Glide,B,34,30", "S3,shell,PBI,C,35.5,32", "L3,liner,Glide,C,34,30",
    ],
  )
  expect_all_clear(files, """
    3 orders: 3 ready to ship, 0 ready after relabeling, 0 waiting for a remake

    READY TO SHIP
      Order  Size  Shell  Liner
      A      42    S1     L1
      B      42    S2     L2
      C      42    S3     L3

    """)
}

test "a liner is blamed for omitting the liner's alteration, and a shell isn't" with scenarios {
  files = roomy.files(
    ["A,42,PBI,Glide,liner sleeve -0.75", "B,42,Nomex,Quilt,liner sleeve -0.75"],
    [
      "S1,shell,PBI,A,34,32", "L1,liner,Glide,A,33,30", "S2,shell,Nomex,B,33.25,32",
      "L2,liner,Quilt,B,32.25,30",
    ],
  )
  expect_work(files, """
    2 orders: 0 ready to ship, 0 ready after relabeling, 2 waiting for a remake

    REMAKE
      A: new liner, size 42 in Glide, to fit shell S1
        make it to sleeve 32 to 32.5, back length 29.5 to 30.5
        liner L1: sleeve is 33, and A needs 32 to 32.5: the -0.75 alteration looks omitted
      B: new shell, size 42 in Nomex, to fit liner L2
        make it to sleeve 33.75 to 34.25, back length 31.5 to 32.5
        shell S2: sleeve is 33.25, and B needs 33.75 to 34.25

    SET ASIDE
      liner L1, labeled A
        sleeve is 33, and A needs 32 to 32.5: the -0.75 alteration looks omitted
        it meets no other order
      shell S2, labeled B
        sleeve is 33.25, and B needs 33.75 to 34.25
        it meets no other order

    """)
}

test "each layer is blamed for its own amount, and remade to its own length" with scenarios {
  files = roomy.files(
    ["A,42,PBI,Glide,shell sleeve +1.5; liner sleeve +0.75"],
    ["S1,shell,PBI,A,34,32", "L1,liner,Glide,A,33,30"],
  )
  expect_work(files, """
    1 order: 0 ready to ship, 0 ready after relabeling, 1 waiting for a remake

    REMAKE
      A: new shell, size 42 in PBI, to fit the new liner
        make it to sleeve 35.25 to 35.625, back length 31.5 to 32.5
        shell S1: sleeve is 34, and A needs 35.25 to 35.75: the +1.5 alteration looks omitted
      A: new liner, size 42 in Glide, to fit the new shell
        make it to sleeve 33.625 to 34, back length 29.5 to 30.5
        liner L1: sleeve is 33, and A needs 33.5 to 34: the +0.75 alteration looks omitted

    SET ASIDE
      shell S1, labeled A
        sleeve is 34, and A needs 35.25 to 35.75: the +1.5 alteration looks omitted
        it meets no other order
      liner L1, labeled A
        sleeve is 33, and A needs 33.5 to 34: the +0.75 alteration looks omitted
        it meets no other order

    """)
}

test "a relabeling goes by each layer's own intended lengths" with scenarios {
  files = roomy.files(
    ["A,42,PBI,Glide,shell back length +1.25", "B,42,PBI,Glide,liner sleeve -0.75"],
    [
      "S1,shell,PBI,A,34,33.25", "L1,liner,Glide,A,32.25,30", "S2,shell,PBI,B,34,32",
      "L2,liner,Glide,B,33,30",
    ],
  )
  expect_work(files, """
    2 orders: 0 ready to ship, 2 ready after relabeling, 0 waiting for a remake

    RELABEL
      liner L2, labeled B: relabel as A
        its label looks switched with that of liner L1
        sleeve is 33, and B needs 32 to 32.5
      liner L1, labeled A: relabel as B
        its label looks switched with that of liner L2
        sleeve is 32.25, and A needs 32.75 to 33.25

    READY TO SHIP AFTER RELABELING
      Order  Size  Shell  Liner
      A      42    S1     L2
      B      42    S2     L1

    """)
}

test "a rework goes by each layer's own intended lengths" with scenarios {
  files = roomy.files(
    ["A,42,PBI,Glide,liner sleeve -0.75; shell back length -1"],
    ["S1,shell,PBI,A,34.25,32", "L1,liner,Glide,A,33,30"],
    rework: ["liner,sleeve,2,0", "shell,back length,1.25,0"],
  )
  expect_work(files, """
    1 order: 0 ready to ship, 0 ready after relabeling, 1 waiting for rework, 0 waiting for a remake

    REWORK
      A: shell S1, to fit liner L1
        shorten back length from 32 to between 30.75 and 31.5
        back length is 32, and A needs 30.5 to 31.5: the -1 alteration looks omitted
      A: liner L1, to fit shell S1
        shorten sleeve from 33 to between 32.25 and 32.5
        sleeve is 33, and A needs 32 to 32.5: the -0.75 alteration looks omitted

    """)
}

test "a measurement whose name begins with a layer reads as it did" with scenarios {
  maker = Maker {
    allowances: ["cuff,0.25,0.25,0,2", "liner cuff,0.25,0.25,0,2"],
    chart: ["42,shell,10,12", "42,liner,9,11"],
  }

  files = maker.files(
    ["A,42,PBI,Glide,liner cuff +1", "B,42,PBI,Glide,shell liner cuff +0.75"],
    [
      "S1,shell,PBI,A,10,13", "L1,liner,Glide,A,9,12", "S2,shell,PBI,B,10,12.75",
      "L2,liner,Glide,B,9,11",
    ],
  )

  expect_all_clear(files, """
    2 orders: 2 ready to ship, 0 ready after relabeling, 0 waiting for a remake

    READY TO SHIP
      Order  Size  Shell  Liner
      A      42    S1     L1
      B      42    S2     L2

    """)
}

test "a layer that's altered twice, or can't fit the other, stops the run" with scenarios {
  (alterations, message) = each(
    ("sleeve +1; liner sleeve +0.5", "liner sleeve is altered twice"),
    ("liner sleeve -0.25; Liner sleeve -0.25", "Liner sleeve is altered twice"),
    ("liner sleeve +2", "the alterations leave a sleeve gap of -1, and the allowance is 0.25 to 2"),
  )
  files = roomy.files(
    ["A,42,PBI,Glide,", "B,42,PBI,Glide,{alterations}"],
    ["S1,shell,PBI,A,34,32", "L1,liner,Glide,A,33,30"],
  )
  expect_mistake(files, "orders.csv, line 3: {message}")
}

const noted = Maker {
  allowances: ["sleeve,0.25,0.5,0.25,1.25", "back length,0.5,0.5,1,3"],
  chart: ["42,shell,34,32", "42,liner,33.25,30", "46,shell,35,32", "46,liner,34.25,30"],
  has_notes: true,
}

const open_quote = "a quote isn't closed on this line, and a cell can't hold a line break"

test "two ditto marks stop the run, and don't hide an order" with scenarios {
  files = noted.files(
    ["A,42,P,G,,Engine 4", "B,42,P,G,,\"", "C,46,P,G,,\"\n"],
    [
      "S1,shell,P,A,34,32,", "L1,liner,G,A,33.25,30,", "S2,shell,P,B,34,32,",
      "L2,liner,G,B,33.25,30,",
    ],
  )
  expect_mistake(files, "orders.csv, line 3: {open_quote}")
}

test "two ditto marks stop the run, and don't hide a piece" with scenarios {
  files = noted.files(
    ["A,42,P,G,,"],
    ["S1,shell,P,A,34,32,bench 3", "L1,liner,G,A,33.25,30,\"", "L2,liner,G,,33.25,30,\""],
  )
  expect_mistake(files, "inspection.csv, line 3: {open_quote}")
}

test "a name matches however it's spaced, but not without its space" with scenarios {
  files = Files {
    ..noted.files(
      ["F 1,42,PBI Max,Glide Ice,back  length\u{a0}+1,", "F 2,46,PBI Max,Glide Ice,,"],
      [],
    ),
    inspection: """
      piece,layer,fabric,label,sleeve,back\u{a0}length
      S1,shell,PBI\u{a0}Max,F 1,34,33
      L1,liner,Glide  Ice,F\t1,33.25,31
      S2,shell,PBIMax,F 2,35,32
      L2,liner,Glide Ice,F  2,34.25,30
      """,
  }

  expect_work(files, """
    2 orders: 1 ready to ship, 0 ready after relabeling, 1 waiting for a remake

    READY TO SHIP
      Order  Size  Shell  Liner
      F 1    42    S1     L1

    REMAKE
      F 2: new shell, size 46 in PBI Max, to fit liner L2
        make it to sleeve 34.75 to 35.5, back length 31.5 to 32.5
        shell S2: the fabric is PBIMax, and F 2 needs PBI Max

    SET ASIDE
      shell S2, labeled F 2
        the fabric is PBIMax, and F 2 needs PBI Max
        it meets no other order

    """)
}

test "a second space doesn't turn a measurement's first word into a layer" with scenarios {
  maker = Maker {
    allowances: ["cuff,0.25,0.25,-2,2", "liner cuff,0.25,0.25,-2,2"],
    chart: ["42,shell,10,8", "42,liner,9,7"],
  }

  files = maker.files(["A,42,P,G,liner  cuff +1"], ["S1,shell,P,A,10,8", "L1,liner,G,A,10,7"])
  expect_work(files, """
    1 order: 0 ready to ship, 0 ready after relabeling, 1 waiting for a remake

    REMAKE
      A: new shell, size 42 in P, to fit the new liner
        make it to cuff 9.75 to 10.25, liner cuff 8.75 to 9.25
        shell S1: liner cuff is 8, and A needs 8.75 to 9.25: the +1 alteration looks omitted
      A: new liner, size 42 in G, to fit the new shell
        make it to cuff 8.75 to 9.25, liner cuff 7.75 to 8.25
        liner L1: cuff is 10, and A needs 8.75 to 9.25
        liner L1: liner cuff is 7, and A needs 7.75 to 8.25

    SET ASIDE
      shell S1, labeled A
        liner cuff is 8, and A needs 8.75 to 9.25: the +1 alteration looks omitted
        it meets no other order
      liner L1, labeled A
        cuff is 10, and A needs 8.75 to 9.25
        liner cuff is 7, and A needs 7.75 to 8.25
        it meets no other order

    """)
}

const comma_hint = "is there a comma for a semicolon or a decimal point?"

test "an alteration that a comma pushed into the note stops the run" with scenarios {
  files = noted.files(
    ["A,42,P,G,sleeve +1, back length +3"],
    ["S1,shell,P,A,35,32,", "L1,liner,G,A,34.25,30,"],
  )
  expect_mistake(
    files,
    "orders.csv, line 2: the note has \"back length +3\", which is an alteration: {comma_hint}",
  )
}

test "a reading's decimals that a comma pushed into the note stop the run" with scenarios {
  files = noted.files(["A,42,P,G,,"], ["L1,liner,G,A,33.25,30,", "S1,shell,P,A,34,32,9"])
  expect_mistake(
    files,
    "inspection.csv, line 3: the note has \"9\", which is only a number: {comma_hint}",
  )
}

test "a note may mention a number or an alteration, and be quoted" with scenarios {
  files = noted.files(
    ["A,42,P,G,,Engine 4; PO 4471", `B,46,P,G,,"asked about sleeve +1; 2"" trim, yellow"`],
    [
      "S1,shell,P,A,34,32,sleeve +1",
      "L1,liner,G,A,33.25,30,",
      "S2,shell,P,B,35,32,bench 3",
      "L2,liner,G,B,34.25,30,",
    ],
  )
  expect_all_clear(files, """
    2 orders: 2 ready to ship, 0 ready after relabeling, 0 waiting for a remake

    READY TO SHIP
      Order  Size  Shell  Liner
      A      42    S1     L1
      B      46    S2     L2

    """)
}

// Nobody orders size 38.
const short_hem = Maker {
  allowances: ["hem,0.5,0.5,0.5,1"],
  chart: ["42,shell,1", "42,liner,0.5", "38,shell,0.75", "38,liner,0.25"],
}

test "an order whose allowance reaches 0 or passes a million stops the run" with scenarios {
  (alterations, problem) = each(
    ("", "the liner's hem could be 0 to 1"),
    ("hem -0.25", "the liner's hem could be -0.25 to 0.75"),
    ("hem +999998.5001", "the shell's hem could be 999999.0001 to 1000000.0001"),
  )
  expect_mistake(
    short_hem.files(["A,42,P,G,{alterations}"], ["S1,shell,P,A,0.5"]),
    "orders.csv, line 2: {problem}, and a reading has to be more than 0 and at most a million",
  )
}

test "an alteration can lift a range above 0, and an unused size needn't be" with scenarios {
  expect_work(short_hem.files(["A,42,P,G,hem +0.0001"], ["S1,shell,P,A,0.5001"]), """
    1 order: 0 ready to ship, 0 ready after relabeling, 1 waiting for a remake

    REMAKE
      A: new liner, size 42 in G, to fit shell S1
        make it to hem 0.0001 to 0.0001
        no liner was inspected with this label

    """)
}
