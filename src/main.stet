import cli
import io
import system
import ./groups
import ./history { History }
import ./report

// Measures a job's temporary files, and chooses which to keep in a memory-backed folder.
type Command =
  // show the sizes, lifetimes and use of a job's files
  | report(recording: cli.File, ReportOptions)

data ReportOptions {
  files: Bool,  // list each file, and not just each group
}

Command is cli.Cli

// The message for the user.
data Failure { message: Text }

fn load(file: cli.File) -> History {
  var reader = history.Reader(), line_number = 0
  {
    io.reader(file.path()).each_line(line => {
      line_number += 1
      reader.add_line(line)
    })

    reader.finish()
  } catch e {
    fail Failure {
      message: match e {
        history.Problem(problem) => "{file.text()}: line {line_number}: {problem.message}"
        io.Error(reason) => "{reason.unquoted()}"
      },
    }
  }
}

fn print(text: Str) {
  io.write_stdout(text) catch e { fail Failure { message: "the output is incomplete: {e}" } }
}

fn run(command: Command) -> u8 {
  match command {
    :report(recording, options) => {
      job = load(recording)
      print(
        if options.files {
          report.of_files(job)
        } else {
          report.of_groups(job, groups.group_files(job).groups)
        }
      )
    }
  }

  0
}

// `record` passes on its job's exit code, so the tool's own is one that jobs seldom use.
const failure_code: u8 = 125

fn main() -> u8 {
  command = cli.read<Command>("scratch") catch e { return cli.report(e) }
  run(command) catch failure {
    io.report(failure_code, "scratch: {system.unquoted_line(failure.message)}")
  }
}
