// These run the real main on a simulated machine.
import server/scenarios { CommandResult, run_command }
import ./samples { files_of }

const arguments = "orders.csv inspection.csv --chart chart.csv --allowances allowances.csv"

fn with_files(files: Files, scene: fn()) {
  disk = [
    ("allowances.csv", files.allowances[..]),
    ("chart.csv", files.chart[..]),
    ("orders.csv", files.orders[..]),
    ("inspection.csv", files.inspection[..]),
  ]
  scenarios.run(main, autostart: false, files: disk.map(x => (x.0, x.1.bytes)), scene)
}

const one_order: List<Str> = ["A,M,PBI,quilt,sleeve +3"]
const its_pieces: List<Str> = ["S1,shell,PBI,A,110,67", "L1,liner,quilt,A,104,65"]

test "a batch that passes exits with 0" with scenarios {
  stdout = """
    1 order: 1 ready to ship, 0 ready after relabeling, 0 waiting for a remake

    READY TO SHIP
      Order  Size  Shell  Liner
      A      M     S1     L1

    """
  with_files(files_of(one_order, its_pieces), () => {
    expect run_command(arguments) == CommandResult { stdout }
  })
}

test "a remake, a relabeling or a piece left over exits with 1" with scenarios {
  pieces: List<Str> = each(
    [its_pieces[0]],
    [its_pieces[0], "L1,liner,quilt,,104,65"],
    [its_pieces[0], its_pieces[1], "L2,liner,quilt,,104,65"],
  )
  with_files(files_of(one_order, pieces), () => { expect run_command(arguments).exit_code == 1 })
}

test "a mistake is reported by file and line, and nothing is cleared" with scenarios {
  good = files_of(one_order, its_pieces)
  (files, message) = each(
    (Files { ..good, allowances: "" }, "allowances.csv, line 1: there's no column \"measurement\""),
    (
      Files { ..good, chart: "size,layer,chest" },
      "chart.csv, line 1: there's no column \"sleeve\"",
    ),
    (files_of(["A,XL,PBI,quilt,"], []), "orders.csv, line 2: size XL isn't in the chart"),
    (
      files_of(one_order, [its_pieces[0], "L1,liner,quilt,A,,65"]),
      "inspection.csv, line 3: chest is blank",
    ),
  )
  with_files(files, () => {
    expect run_command(arguments) == CommandResult { exit_code: 2, stderr: "coats: {message}\n" }
  })
}

test "a missing file or option exits with 2" with scenarios {
  with_files(files_of([], []), () => {
    expect run_command(arguments.replace("chart.csv", "x"))
      == CommandResult { exit_code: 2, stderr: "coats: x: no such file or folder\n" }
    expect run_command("orders.csv inspection.csv").exit_code == 2
  })
}

const example_report: [u8] = embed "../example/report.txt"
const example_files: [(Str, [u8])] = embed "../example/"

test "the example has each kind of finding" with scenarios {
  scenarios.run(main, autostart: false, files: example_files, () => {
    expect run_command(arguments)
      == CommandResult { exit_code: 1, stdout: example_report.utf8_lossy() }
  })
}
