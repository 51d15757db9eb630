import cli
import exec
import io
import settings
import system
import ./advice { MixedGroups, Setup }
import ./groups
import ./history { History }
import ./linux
import ./recorder
import ./report
import ./timeline { ByteCount }
import ./tracer

// Measures a job's temporary files, and chooses which to keep in a memory-backed folder.
type Command =
  | record(RecordOptions)                       // run a job, and record its temporary files
  | report(recording: cli.File, ReportOptions)  // show the sizes, lifetimes and use of its files
  | plan(recording: cli.File, PlanOptions)      // choose the groups to move into memory

data RecordOptions {
  output: cli.File,  // where to save the recording
  program: Text,
  arguments: cli.Rest,
}

data ReportOptions {
  files: Bool,  // list each file, and not just each group
}

data PlanOptions {
  memory: Memory,  // the size of the memory-backed folder, such as 512M or 2G
  mixed: Bool,     // allow groups in which some files outlive the job
}

data Memory { bytes: ByteCount }

Memory is Shown {
  fn text(self) -> Text { "{@bytes}" }
}

Memory is FromText {
  misfit = "must be a size, such as 512M or 2G"

  fn read(text: Str) -> Memory? {
    Memory { bytes: try ByteCount.of(try settings.SizeBase.binary.parse_size(text)) }
  }
}

Command is cli.Cli

RecordOptions is cli.Cli {
  output as "-o --output FILE", program as "PROGRAM", arguments as "ARGUMENT"
}

PlanOptions is cli.Cli { memory as "-m --memory SIZE" }

// `record` passes on its job's exit code, so the tool's own are those of `env` and `timeout`.
data Failure { message: Text, exit_code: u8 = 125 }

fn record(options: RecordOptions) -> u8 {
  recorder.record([options.program] + options.arguments.texts(), options.output.path()) catch e {
    fail match e {
      tracer.CannotRun(job) => Failure {
        message: "{options.program}: {job.reason.message}",
        exit_code: if job.reason.number == linux.no_such_file { 127 } else { 126 },
      }
      linux.SystemError(reason) => Failure { message: "can't trace the job: {reason.message}" }
      exec.RunError(reason) => Failure { message: "can't start the job: {reason}" }
      io.Error(reason) => Failure { message: "can't save the recording: {reason.unquoted()}" }
    }
  }
}

fn load(file: cli.File) -> History {
  var reader = history.Reader(), line_number = 0
  {
    io.reader(file.path()).each_line(line => {
      line_number += 1
      reader.add_line(line)
    })

    reader.finish()
  } catch e {
    fail Failure {
      message: match e {
        history.Problem(problem) => "{file.text()}: line {line_number}: {problem.message}"
        io.Error(reason) => "{reason.unquoted()}"
      },
    }
  }
}

fn print(text: Str) {
  io.write_stdout(text) catch e { fail Failure { message: "the output is incomplete: {e}" } }
}

fn show_report(take job: History, options: ReportOptions) {
  if options.files { return print(report.of_files(job)) }
  runs = [job]
  print(report.of_groups(runs[0], groups.group_files(runs).groups))
}

fn show_plan(job: History, options: PlanOptions) {
  mixed: MixedGroups = if options.mixed { :may_move } else { :stay }
  advised = advice.advise([job], Setup { memory: options.memory.bytes, at_once: 1, mixed })
  print(report.of_plan(job, advised.groups, advised.plan, options.memory.bytes, mixed))
}

fn run(command: Command) -> u8 {
  match command {
    :record(options) => return record(options)
    :report(recording, options) => show_report(load(recording), options)
    :plan(recording, options) => show_plan(load(recording), options)
  }

  0
}

fn main() -> u8 {
  command = cli.read<Command>("scratch") catch e { return cli.report(e) }
  run(command) catch failure {
    io.report(failure.exit_code, "scratch: {system.unquoted_line(failure.message)}")
  }
}
