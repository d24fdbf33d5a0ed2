// audiotrace [--server NAME] SHEET DUMP
import cli
import io
import system
import ./advice { Advice }
import ./dump
import ./names { BadLine }
import ./report
import ./sheet

// Traces each channel of a recording sheet through a truck's equipment, to find where the wrong
// sound or picture enters. Exits with 0 if every channel is correct, 1 if any is wrong, and 2 for
// bad input.
data Options {
  sheet: cli.File,       // the recording sheet, as CSV
  dump: cli.File,        // the truck's cables, router selections and channel shuffles
  server: cli.AnyText?,  // report on this server's rows alone, and exit with 0 if they're correct
}

Options is cli.Cli { sheet as "SHEET", dump as "DUMP", server as "--server NAME" }

type BadFile { path: Path, problem: BadLine }
type NoRows { server: Text }
type Report { text: Text, is_all_correct: Bool }

fn check_truck(sheet_path: Path, dump_path: Path, server: Str?) -> Report {
  // The advice is made from all the rows that were read, and a server that's named has some of
  // them.
  claim if succeeds {
    any sheet.read returned rows {
      any Advice.new(dump, asked, named, _) returned given {
        asked == rows
          and named == server
          and (server is none or not given.shown.is_empty())
          and result.text == report.write(dump, given)
          and result.is_all_correct == every finding in given.shown { finding.fault is none }
      }
    }
  }

  sheet_text = io.read_text(sheet_path)
  dump_text = io.read_text(dump_path)
  var dump = dump.read(dump_text) catch problem { fail BadFile { path: dump_path, problem } }
  requests = sheet.read(sheet_text, edit dump) catch problem {
    fail BadFile { path: sheet_path, problem }
  }

  if server is some(name) and not requests.any(request => request.is_wanted(dump.wiring, server)) {
    fail NoRows { server: name }
  }

  found = Advice(dump, requests, server)
  Report { text: report.write(dump, found), is_all_correct: found.problems.is_empty() }
}

fn report_error(exit_code: u8, message: Str) -> u8 {
  io.report(exit_code, "audiotrace: {system.unquoted_line(message)}")
}

fn main() -> u8 {
  // Except after --help, 0 or 1 means that the whole report was printed, and 0 that all is correct.
  claim if result <= 1 and not cli.report called {
    any check_truck(_, _, named) returned made {
      io.printed() == made.text.bytes
        and (result == 0) == made.is_all_correct
        and any cli.read<Options> returned given { named == given.server?.text() }
    }
  }

  options = cli.read<Options>("audiotrace", reject_repeats: true) catch e { return cli.report(e) }
  server = options.server?.text()
  checked = check_truck(options.sheet.path(), options.dump.path(), server) catch e {
    return report_error(2, match e {
      io.Error(failure) => "{failure.unquoted()}"
      BadFile(bad) => "{bad.path}:{bad.problem.line}: {bad.problem.message}"
      NoRows(unknown) => "the sheet has no rows for a server named {names.quoted(unknown.server)}"
    })
  }

  io.with_stdout(printer => printer(checked.text)) catch e {
    return report_error(3, "the report is incomplete: {e.text()}")
  }

  if checked.is_all_correct { 0 } else { 1 }
}
