// Runs a job and writes its recording.
import io
import sockets { SignalQueue }
import system
import ./follower { Follower }
import ./linux { Linux }
import ./recording { Ended, Event, Started, Writer }
import ./relay
import ./tracer

// Returns the job's exit code. The file is only replaced by a whole recording. That's kept in
// memory until the job has ended, since the job may list its folder, remove it or fill its disk.
pub fn record(command: [Text], output: Path) -> u8 {
  relay.with_signals_held(signals => {
    check_destination(output)

    var lines = "", writer = Writer()
    exit_code = run_job(command, signals, event => lines.add(writer.line(event)))
    save(output, lines)
    exit_code
  })
}

// Stet's runtime prints a line of its own for some failures, and the reason is to be given in one.
fn save(output: Path, lines: Str) {
  _silence = Linux.silence_errors()
  io.save_with(output, add => add(lines))
}

type Abandoned {}

// Begins a save and abandons it, which leaves nothing behind.
fn check_destination(output: Path) {
  io.save_with(output, _ => fail Abandoned {}) catch Abandoned(_) {}
}

fn run_job(command: [Text], signals: SignalQueue, emit: fn(Event)) -> u8 {
  emit(:started(Started { command: copy command, has_handlers: true, has_arrivals: true }))
  var follower = Follower()
  words = command.map(word => system.raw_name_bytes(word))
  exit_code = tracer.trace_job(words, signals, (task, activity) => {
    follower.observe(task, activity)
    for event in follower.take_events() { emit(event) }
  })

  follower.finish()
  for event in follower.take_events() { emit(event) }
  emit(:ended(Ended { at: follower.now(), exit_code }))
  exit_code
}
