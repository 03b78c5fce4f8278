// coats ORDERS INSPECTION --chart FILE --allowances FILE [--rework FILE]
//
// This is the only module that reads or prints.
import cli
import io
import system
import ./input { Files }
import ./input/row { Mistake, Source }
import ./input/sheet
import ./labels
import ./matching
import ./planner
import ./report

// Pairs measured coat shells and liners with their orders, and prints the coats to ship, the pieces
// to relabel, rework or remake. ORDERS and INSPECTION are CSV files, like the options.
data Options {
  orders: cli.File,      // order, size, shell_fabric, liner_fabric, alterations
  inspection: cli.File,  // piece, layer, fabric, label, and each measurement
  chart: cli.File,       // size, layer, and each measurement
  allowances: cli.File,  // measurement, under, over, min_gap, max_gap
  rework: cli.File?,     // layer, measurement, shorten, lengthen
}

Options is cli.Cli { orders as "ORDERS", inspection as "INSPECTION" }

fn Options.file(self, source: Source) -> cli.File {
  match source {
    :allowances => @allowances
    :chart => @chart
    :orders => @orders
    :inspection => @inspection
    :rework => @rework else panic("the rework file is only read if it's given")
  }
}

fn Options.text(self, source: Source) -> Text {
  sheet.decoded(source, io.read(@file(source).path()))
}

fn read_files(options: Options) -> Files {
  Files {
    allowances: options.text(:allowances),
    chart: options.text(:chart),
    orders: options.text(:orders),
    inspection: options.text(:inspection),
    rework: if options.rework is none { none } else { options.text(:rework) },
  }
}

const all_clear: u8 = 0
const needs_work: u8 = 1
const bad_input: u8 = 2
const output_lost: u8 = 3

fn complain(exit_code: u8, message: Str) -> u8 {
  io.report(exit_code, "coats: {system.unquoted_line(message)}")
}

fn main() -> u8 {
  claim every check_batch(_) returned exit_code { result == exit_code }

  // The batch is always checked, unless the command line asks for help or is wrong.
  claim check_batch(_) returned _ or any cli.report(_) returned exit_code { result == exit_code }
  claim after cli.read(_, _, _, _, _) returned _ { check_batch(_) returned _ }

  options = cli.read<Options>("coats") catch e { return cli.report(e) }
  check_batch(options)
}

fn check_batch(options: Options) -> u8 {
  // 0 means that everything can ship, and 1 that it can't. Either way, the whole report was
  // printed.
  claim if result <= 1 {
    any input.read_batch(_) returned batch {
      (result == 0) == labels.can_all_ship(batch) and any planner.best_plan(_) returned outcome {
        outcome.plan.batch == batch and io.printed() == report.render(outcome)
      }
    }
  }

  // A run that reports a mistake in the input prints no coat.
  claim if result == 2 { io.printed() == "" }

  batch = input.read_batch(read_files(options)) catch e {
    return complain(bad_input, match e {
      io.Error(failure) => "{failure.unquoted()}"
      Mistake(found) => "{options.file(found.source)}, line {found.line}: {found.message}"
    })
  }

  outcome = planner.best_plan(batch) catch e {
    rivals = "{e.orders.with_commas()} orders compete for the same pieces"
    limit = matching.max_openings.with_commas()
    return complain(bad_input, "{rivals}, and the limit is {limit}: split the batch")
  }

  io.write_stdout(report.render(outcome)) catch e {
    return complain(output_lost, "the report is incomplete: {e.text()}")
  }

  if outcome.plan.is_all_clear() { all_clear } else { needs_work }
}
