// tablecheck FILE...
import cli
import io
import printf
import system
import ./audit { hides_everything }
import ./counts { Counts }
import ./plan { Plan }
import ./report
import ./resolve
import ./size_limit
import ./suggest
import ./syntax { Mistake, Statements }

// Checks whether planned census tables would reveal the count of a protected group. All the files
// are checked together. Exits with 0 if they're safe, 1 if they aren't, and 2 for a mistake.
data Options {
  files: Files,
  // refuse a larger plan, which could run out of memory
  max_size: Size = size_limit.default_max_size,
}

type Files = List<cli.File> where it.size > 0

Options is cli.Cli { files as "FILE", max_size as "--max-size N" }

const exit_safe: u8 = 0
const exit_revealed: u8 = 1
const exit_refused: u8 = 2
const exit_output_lost: u8 = 3

// Such a plan would be safe, but it's far likelier that a file was left out.
table Incomplete | message: Str {
  no_tables      | "there is no `table` in these files, so there's nothing to check"
  no_protections | "there is no `protect` in these files, so there's nothing to check"
}

fn read_plan(files: [cli.File], max_size: Size) -> Plan {
  // No file is skipped, and no failure to read or parse one is passed over.
  claim if succeeds {
    io.read.calls.size == files.size
      and io.read never failed
      and Statements.add_file.calls.size == files.size
      and Statements.add_file never failed
      and any resolve.plan_of(_, _) returned plan { identical(result, plan) }
  }

  claim if succeeds {
    every file in files { io.read(file.path()) returned _ }
  }

  claim if succeeds {
    every io.read(_, _) returned contents { not syntax.is_blank(contents) }
  }

  claim if succeeds { result.tables.size > 0 and result.secrets.size > 0 }

  var statements = Statements {}
  for file in files {
    statements.add_file(printf.replace_control_chars(file.text()), io.read(file.path()))
  }

  plan = resolve.plan_of(statements, max_size)
  if plan.tables.is_empty() { fail Incomplete.no_tables }
  if plan.secrets.is_empty() { fail Incomplete.no_protections }
  plan
}

fn check(plan: Plan) -> u8 {
  claim if succeeds {
    result == if hides_everything(plan) { 0 } else { 1 }
  }

  claim if succeeds { io.write_stdout never failed }

  counts = Counts(plan).for_audit(plan)
  findings = audit.run(plan, counts)
  io.write_stdout(report.overview(plan) + report.verdict(plan, findings))
  if findings.is_safe() { return exit_safe }

  io.write_stdout(report.suggestion(plan, suggest.for_plan(plan, counts, findings)))
  exit_revealed
}

fn report_error(exit_code: u8, message: Str) -> u8 {
  io.report(exit_code, "{system.unquoted_line(message)}")
}

fn main() -> u8 {
  // Nothing is reported about a plan that was refused.
  claim before io.write_stdout(_) { read_plan returned _ }
  claim never uses Stdout except [io.write_stdout, cli.read, cli.report]
  claim if read_plan failed _ { result == 2 }

  // The plan is read from all the files on the command line.
  claim cli.read<Options> called
  claim before read_plan(files, _) {
    any cli.read<Options>(_, _, _, _, _) returned options { identical(files, options.files[..]) }
  }

  // Once the command line has been accepted, 0 means safe and 1 means revealed.
  claim if result <= 1 {
    after cli.read<Options> returned _ {
      any read_plan(_, _) returned plan { hides_everything(plan) == (result == 0) }
    }
  }

  options = cli.read<Options>("tablecheck") catch e { return cli.report(e) }
  plan = read_plan(options.files, options.max_size) catch e {
    return report_error(exit_refused, match e {
      Mistake(mistake) => {
        place = mistake.place
        "{place.file_and_line()}:{place.column}: {mistake.message}"
      }
      Incomplete(incomplete) => "tablecheck: {incomplete.message}"
      io.Error(failure) => "tablecheck: {failure}"
    })
  }

  check(plan) catch e {
    report_error(exit_output_lost, "tablecheck: the report is incomplete: {e}")
  }
}
