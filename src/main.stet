import cli
import exec
import io
import settings
import system
import ./advice { MixedGroups, Setup }
import ./groups
import ./history { History }
import ./linux
import ./queue { AtOnce }
import ./recorder
import ./report
import ./timeline { ByteCount }
import ./tracer

// Measures a job's temporary files, and chooses which to keep in a memory-backed folder.
type Command =
  | record(RecordOptions)                       // run a job, and record its temporary files
  | report(recording: cli.File, ReportOptions)  // show the sizes, lifetimes and use of its files
  | plan(recording: Recordings, PlanOptions)    // choose the groups to move into memory

// There's one for each run.
type Recordings = List<cli.File> where it.size > 0

data RecordOptions {
  output: cli.File,  // where to save the recording
  program: Text,
  arguments: cli.Rest,
}

data ReportOptions {
  files: Bool,  // list each file, and not just each group
}

data PlanOptions {
  memory: Memory,  // the size of the memory-backed folder, such as 512M or 2G
  mixed: Bool,  // allow groups in which some files outlive the job
  at_once: Overlap = Overlap { runs: 1 },  // the most runs that go at the same time
}

data Memory { bytes: ByteCount }

Memory is Shown {
  fn text(self) -> Text { "{@bytes}" }
}

Memory is FromText {
  misfit = "must be a size, such as 512M or 2G"

  fn read(text: Str) -> Memory? {
    Memory { bytes: try ByteCount.of(try settings.SizeBase.binary.parse_size(text)) }
  }
}

data Overlap { runs: AtOnce }

const overlap_rule =
  "must be a whole number from 1 to the number of recordings, so name a recording once for each run"

Overlap is Shown {
  fn text(self) -> Text { "{@runs}" }
}

Overlap is FromText {
  misfit = overlap_rule

  fn read(text: Str) -> Overlap? { Overlap { runs: try AtOnce.of(try text.to_int()) } }
}

Command is cli.Cli

RecordOptions is cli.Cli {
  output as "-o --output FILE", program as "PROGRAM", arguments as "ARGUMENT"
}

PlanOptions is cli.Cli { memory as "-m --memory SIZE", at_once as "--at-once N" }

// `record` passes on its job's exit code, so the tool's own are those of `env` and `timeout`.
data Failure { message: Text, exit_code: u8 = 125 }

fn record(options: RecordOptions) -> u8 {
  recorder.record([options.program] + options.arguments.texts(), options.output.path()) catch e {
    fail match e {
      tracer.CannotRun(job) => Failure {
        message: "{options.program}: {job.reason.message}",
        exit_code: if job.reason.number == linux.no_such_file { 127 } else { 126 },
      }
      linux.SystemError(reason) => Failure { message: "can't trace the job: {reason.message}" }
      exec.RunError(reason) => Failure { message: "can't start the job: {reason}" }
      io.Error(reason) => Failure { message: "can't save the recording: {reason.unquoted()}" }
    }
  }
}

fn read_recording(file: cli.File) -> history.Reader {
  var reader = history.Reader(), line_number = 0
  {
    io.reader(file.path()).each_line(line => {
      line_number += 1
      reader.add_line(line)
    })

    reader.check_ended()
  } catch e {
    fail Failure {
      message: match e {
        history.Problem(problem) => "{file.text()}: line {line_number}: {problem.message}"
        io.Error(reason) => "{reason.unquoted()}"
      },
    }
  }

  reader
}

// Returns a run for each recording.
fn load(recordings: [cli.File]) -> List<History> {
  readers = recordings.map(file => read_recording(file))
  history.finish_all(readers) catch problem {
    fail Failure { message: "the recordings together: {problem.message}" }
  }
}

fn print(text: Str) {
  io.write_stdout(text) catch e { fail Failure { message: "the output is incomplete: {e}" } }
}

fn show_report(recording: cli.File, options: ReportOptions) {
  runs = load([recording])
  if options.files { return print(report.of_files(runs[0])) }
  print(report.of_groups(runs[0], groups.group_files(runs).groups))
}

fn show_plan(recordings: [cli.File], options: PlanOptions) {
  if options.at_once.runs > recordings.size {
    fail Failure { message: "--at-once {overlap_rule}", exit_code: 2 }
  }

  runs = load(recordings)
  mixed: MixedGroups = if options.mixed { :may_move } else { :stay }
  setup = Setup { memory: options.memory.bytes, at_once: options.at_once.runs, mixed }
  names: List<Text> = recordings.map(file => "{file.text()}")
  print(report.of_plan(names, runs, advice.advise(runs, setup), setup))
}

fn run(command: Command) -> u8 {
  match command {
    :record(options) => return record(options)
    :report(recording, options) => show_report(recording, options)
    :plan(recordings, options) => show_plan(recordings, options)
  }

  0
}

fn main() -> u8 {
  command = cli.read<Command>("scratch") catch e { return cli.report(e) }
  run(command) catch failure {
    io.report(failure.exit_code, "scratch: {system.unquoted_line(failure.message)}")
  }
}
