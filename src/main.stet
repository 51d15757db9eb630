import cli
import exec
import io
import settings
import system
import ./advice { MixedGroups, Setup }
import ./groups
import ./history { History }
import ./linux
import ./queue { AtOnce }
import ./reading
import ./recorder
import ./recording { whole_group }
import ./report
import ./timeline { ByteCount }
import ./tracer

// Measures a job's temporary files, and chooses which to keep in a memory-backed folder.
type Command =
  | record(RecordOptions)                       // run a job, and record its temporary files
  | report(recording: cli.File, ReportOptions)  // show the sizes, lifetimes and use of its files
  | plan(recording: Recordings, PlanOptions)    // choose the groups to move into memory

// There's one for each run.
type Recordings = List<cli.File> where it.size > 0

data RecordOptions {
  output: cli.File,  // where to save the recording
  program: Text,
  arguments: cli.Rest,
}

data ReportOptions {
  files: Bool,  // list each file, and not just each group
}

data PlanOptions {
  memory: Memory,  // the size of the memory-backed folder, such as 512M or 2G
  mixed: Bool,  // allow groups in which some files outlive the job
  at_once: Overlap = Overlap { runs: 1 },  // the most runs that go at the same time
  whole: Folder?,  // plan the files made in or below one folder as one group
}

data Memory { bytes: ByteCount }

Memory is Shown {
  fn text(self) -> Text { "{@bytes}" }
}

Memory is FromText {
  misfit = "must be a size, such as 512M or 2G"

  fn read(text: Str) -> Memory? {
    Memory { bytes: try ByteCount.of(try settings.SizeBase.binary.parse_size(text)) }
  }
}

data Overlap { runs: AtOnce }

const overlap_rule =
  "must be a whole number from 1 to the number of recordings, so name a recording once for each run"

Overlap is Shown {
  fn text(self) -> Text { "{@runs}" }
}

Overlap is FromText {
  misfit = overlap_rule

  fn read(text: Str) -> Overlap? { Overlap { runs: try AtOnce.of(try text.to_int()) } }
}

// The path is in a recording's form, so only the root's ends with a slash.
data Folder { path: Text }

Folder is Shown {
  fn text(self) -> Text { @path }
}

Folder is FromText {
  misfit = "must be an absolute path, as the tables show it"

  fn read(text: Str) -> Folder? {
    if not text.starts_with("/") { return none }
    var path = text
    while path != "/" and path.ends_with("/") { path = path.trim_suffix("/") }
    Folder { path }
  }
}

Command is cli.Cli

RecordOptions is cli.Cli {
  output as "-o --output FILE", program as "PROGRAM", arguments as "ARGUMENT"
}

PlanOptions is cli.Cli {
  memory as "-m --memory SIZE", at_once as "--at-once N", whole as "--whole FOLDER"
}

// `record` passes on its job's exit code, so the tool's own are those of `env` and `timeout`.
data Failure { message: Text, exit_code: u8 = 125 }

fn record(options: RecordOptions) -> u8 {
  recorder.record([options.program] + options.arguments.texts(), options.output.path()) catch e {
    fail match e {
      tracer.CannotRun(job) => Failure {
        message: "{options.program}: {job.reason.message}",
        exit_code: if job.reason.number == linux.no_such_file { 127 } else { 126 },
      }
      linux.SystemError(reason) => Failure { message: "can't trace the job: {reason.message}" }
      exec.RunError(reason) => Failure { message: "can't start the job: {reason}" }
      io.Error(reason) => Failure { message: "can't save the recording: {reason.unquoted()}" }
    }
  }
}

fn read_recording(file: cli.File) -> reading.Reader {
  var reader = reading.Reader(), line_number = 0
  {
    io.reader(file.path()).each_line(line => {
      line_number += 1
      reader.add_line(line)
    })

    reader.check_ended()
  } catch e {
    fail Failure {
      message: match e {
        reading.Problem(problem) => "{file.text()}: line {line_number}: {problem.message}"
        io.Error(reason) => "{reason.unquoted()}"
      },
    }
  }

  reader
}

// Returns a run for each recording.
fn load(recordings: [cli.File], whole: Text? = none) -> List<History> {
  readers = recordings.map(file => read_recording(file))
  history.finish_all(readers, whole) catch problem {
    fail Failure { message: "the recordings together: {problem.message}" }
  }
}

fn print(text: Str) {
  io.write_stdout(text) catch e { fail Failure { message: "the output is incomplete: {e}" } }
}

fn show_report(recording: cli.File, options: ReportOptions) {
  runs = load([recording])
  if options.files { return print(report.of_files(runs[0])) }
  print(report.of_groups(runs[0], groups.group_files(runs).groups))
}

// std/cli takes the last value of a repeated option. It can only refuse repeats of all options or
// of none, and its help calls a list one that "can be repeated".
fn is_whole_repeated() -> Bool {
  words = Env.args()
  options_end = words.find_where(word => word == "--") else words.size
  words[..options_end].count(word => word == "--whole" or word.starts_with("--whole=")) > 1
}

fn show_plan(recordings: [cli.File], options: PlanOptions) {
  if options.at_once.runs > recordings.size {
    fail Failure { message: "--at-once {overlap_rule}", exit_code: 2 }
  }

  if is_whole_repeated() {
    fail Failure { message: "--whole was given twice", exit_code: 2 }
  }

  whole = options.whole?.path
  runs = load(recordings, whole)
  if whole is some(folder) and not runs.any(run => run.has_file_of(whole_group(folder))) {
    fail Failure { message: "--whole: no run made a file in or below {folder}", exit_code: 2 }
  }

  mixed: MixedGroups = if options.mixed { :may_move } else { :stay }
  setup = Setup { memory: options.memory.bytes, at_once: options.at_once.runs, mixed }
  names: List<Text> = recordings.map(file => "{file.text()}")
  print(report.of_plan(names, runs, advice.advise(runs, setup), setup))
}

fn run(command: Command) -> u8 {
  match command {
    :record(options) => return record(options)
    :report(recording, options) => show_report(recording, options)
    :plan(recordings, options) => show_plan(recordings, options)
  }

  0
}

fn main() -> u8 {
  command = cli.read<Command>("scratch") catch e { return cli.report(e) }
  run(command) catch failure {
    io.report(failure.exit_code, "scratch: {system.unquoted_line(failure.message)}")
  }
}
