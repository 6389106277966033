// amend PROPOSAL AMENDMENT... [--only SECTION]
//
// Reads the files that the command line names, and prints the result. No other module uses a port.
import cli
import io
import system
import ./amendment
import ./history { History }
import ./proposal
import ./report
import ./source

// The only other way to standard output is `--help`.
claim never uses Stdout except [io.with_stdout, cli.read, cli.report]
claim never uses io.with_stdout except [run]

// Combines successive amendments to a numbered proposal into one.
data Options {
  proposal: cli.File,          // the original text
  amendments: List<cli.File>,  // the amendments, oldest first
  only: report.Section?,       // print just this part, without its title
}

Options is cli.Cli {
  proposal as "PROPOSAL", amendments as "AMENDMENT", only as "--only"
}

data Failure { exit_code: u8, message: Text }

const rejected: u8 = 1
const unreadable: u8 = 2
const output_lost: u8 = 3

// Passes a file's text to `use`, and adds the file's name to any rejection.
fn with_file<T: Owned>(file: cli.File, use: fn(Str) -> T fails source.Rejection) -> T {
  bytes = io.read(file.path()) catch e { fail Failure { exit_code: unreadable, message: "{e}" } }
  use(source.decode(bytes)) catch e {
    fail Failure { exit_code: rejected, message: "{file.text()}:{e.line}: {e.message}" }
  }
}

fn run(options: Options) {
  // Nothing is printed until every file has been read and accepted, and every amendment applied.
  claim before io.with_stdout(_) {
    io.read never failed
      and source.decode never failed
      and proposal.parse never failed
      and amendment.parse never failed
      and History.amend never failed
      and History.amend.calls.size == options.amendments.size
  }

  var past = History(with_file(options.proposal, text => proposal.parse(text)))
  for file in options.amendments { with_file(file, text => past.amend(amendment.parse(text))) }

  output = report.write(past, options.only)
  io.with_stdout(add => add(output)) catch e {
    fail Failure { exit_code: output_lost, message: "the output is incomplete: {e.text()}" }
  }
}

fn main() -> u8 {
  options = cli.read<Options>("amend") catch e { return cli.report(e) }
  run(options) catch failure {
    return io.report(failure.exit_code, "amend: {system.unquoted_line(failure.message)}")
  }

  0
}
