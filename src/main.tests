// These run the real main on a simulated machine. Here are its arguments, its exit codes and the
// example. cases/ has a file for each of the other rules, which uses the helpers here.
import server/scenarios { CommandResult, run_command, write_file }
import ./samples { chest_and_sleeve, metric }

pub const arguments = "orders.csv inspection.csv --chart chart.csv --allowances allowances.csv"
const rework_arguments = "{arguments} --rework rework.csv"

pub fn with_files(files: Files, scene: fn()) {
  var disk: List<(Str, Str)> = [
    ("allowances.csv", files.allowances[..]),
    ("chart.csv", files.chart[..]),
    ("orders.csv", files.orders[..]),
    ("inspection.csv", files.inspection[..]),
  ]
  if files.rework is some(text) { disk.push(("rework.csv", text[..])) }
  scenarios.run(main, autostart: false, files: disk.map(x => (x.0, x.1.bytes)), scene)
}

fn expect_result(files: Files, expected: CommandResult) {
  command = if files.rework is none { arguments } else { rework_arguments }
  with_files(files, () => { expect run_command(command) == expected })
}

pub fn expect_all_clear(files: Files, stdout: Str) {
  expect_result(files, CommandResult { exit_code: 0, stdout })
}

pub fn expect_work(files: Files, stdout: Str) {
  expect_result(files, CommandResult { exit_code: 1, stdout })
}

pub fn expect_mistake(files: Files, message: Str) {
  expect_result(files, CommandResult { exit_code: 2, stderr: "coats: {message}\n" })
}

const one_order: List<Str> = ["A,M,PBI,quilt,sleeve +3"]
const its_pieces: List<Str> = ["S1,shell,PBI,A,110,67", "L1,liner,quilt,A,104,65"]

test "a batch that passes exits with 0" with scenarios {
  expect_all_clear(metric.files(one_order, its_pieces), """
    1 order: 1 ready to ship, 0 ready after relabeling, 0 waiting for a remake

    READY TO SHIP
      Order  Size  Shell  Liner
      A      M     S1     L1

    """)
}

test "files with no orders, pieces or limits on rework exit with 0" with scenarios {
  expect_all_clear(chest_and_sleeve.files([], [], rework: some([])), """
    0 orders: 0 ready to ship, 0 ready after relabeling, 0 waiting for rework, 0 waiting for a remake

    """)
}

test "a remake, a relabeling or a piece left over exits with 1" with scenarios {
  pieces: List<Str> = each(
    [its_pieces[0]],
    [its_pieces[0], "L1,liner,quilt,,104,65"],
    [its_pieces[0], its_pieces[1], "L2,liner,quilt,,104,65"],
  )
  with_files(metric.files(one_order, pieces), () => {
    expect run_command(arguments).exit_code == 1
  })
}

test "a mistake is reported by file and line, and nothing is cleared" with scenarios {
  good = metric.files(one_order, its_pieces)
  (files, message) = each(
    (Files { ..good, allowances: "" }, "allowances.csv, line 1: there's no column \"measurement\""),
    (
      Files { ..good, chart: "size,layer,chest" },
      "chart.csv, line 1: there's no column \"sleeve\"",
    ),
    (metric.files(["A,XL,PBI,quilt,"], []), "orders.csv, line 2: size XL isn't in the chart"),
    (
      metric.files(one_order, [its_pieces[0], "L1,liner,quilt,A,,65"]),
      "inspection.csv, line 3: chest is blank",
    ),
  )
  expect_mistake(files, message)
}

test "a missing file or option exits with 2" with scenarios {
  with_files(metric.files([], []), () => {
    expect run_command(arguments.replace("chart.csv", "x"))
      == CommandResult { exit_code: 2, stderr: "coats: x: no such file or folder\n" }
    expect run_command(rework_arguments)
      == CommandResult { exit_code: 2, stderr: "coats: rework.csv: no such file or folder\n" }
    expect run_command("orders.csv inspection.csv").exit_code == 2
  })
}

test "a spreadsheet's export is read as it was saved" with scenarios {
  files = Files {
    ..chest_and_sleeve.files(["A,42,PBI,Glide,"], []),
    inspection: "\u{feff}Sleeve,Note,Label,Piece,CHEST,Fabric,Layer\r\n"
      + "34,\"bench 3, late\",a,S1,50.25,pbi,Shell\r\n"
      + ",,,,,,\r\n"
      + "34,,A,S2,49.75,PBI,shell\r\n"
      + "33.25,,A,L1,48,Glide,liner",
  }

  expect_work(files, """
    1 order: 1 ready to ship, 0 ready after relabeling, 0 waiting for a remake

    READY TO SHIP
      Order  Size  Shell  Liner
      A      42    S1     L1

    SET ASIDE
      shell S2, labeled A
        it meets A, but A has shell S1
        it meets no other order

    """)
}

const example_report: [u8] = embed "../example/report.txt"
const example_files: [(Str, [u8])] = embed "../example/"

test "the example has each kind of finding" with scenarios {
  scenarios.run(main, autostart: false, files: example_files, () => {
    expect run_command(arguments)
      == CommandResult { exit_code: 1, stdout: example_report.utf8_lossy() }
  })
}

const example_rework_report: [u8] = embed "../example/rework-report.txt"

test "with the example's rework file, a liner is saved" with scenarios {
  scenarios.run(main, autostart: false, files: example_files, () => {
    expect run_command(rework_arguments)
      == CommandResult { exit_code: 1, stdout: example_rework_report.utf8_lossy() }
  })
}

test "a byte that isn't UTF-8 is reported by its file and line, wherever it is" with scenarios {
  (name, contents) = each(example_files.filter(file => file.0.ends_with(".csv")))
  scenarios.run(main, autostart: false, files: example_files, () => {
    for at in 0..=contents.size by 7 {
      write_file(name, concat([contents[..at], [u8(0xbd)], contents[at..]]))
      line = contents[..at].count(byte => byte == '\n') + 1
      stderr = "coats: {name}, line {line}: this isn't UTF-8, so save the file as UTF-8 CSV\n"
      command = if name == "rework.csv" { rework_arguments } else { arguments }
      expect run_command(command) == CommandResult { exit_code: 2, stderr }
    }
  })
}
