// Runs a job and writes its recording.
import io
import sockets { SignalQueue }
import system
import ./follower { Follower }
import ./recording { Ended, Event, Started, Writer }
import ./relay
import ./tracer

// Returns the job's exit code. The file is only replaced by a whole recording.
pub fn record(command: [Text], output: Path) -> u8 {
  relay.with_signals_held(signals => {
    var exit_code: u8 = 0, writer = Writer()
    io.save_with(output, add => {
      exit_code = run_job(command, signals, event => {
        // A full disk is no reason to abandon the job. The save fails once the job has ended.
        add(writer.line(event)) catch _ {}
      })
    })

    exit_code
  })
}

fn run_job(command: [Text], signals: SignalQueue, emit: fn(Event)) -> u8 {
  emit(:started(Started { command: copy command, has_handlers: true }))
  var follower = Follower()
  words = command.map(word => system.raw_name_bytes(word))
  exit_code = tracer.trace_job(words, signals, (task, activity) => {
    follower.observe(task, activity)
    for event in follower.take_events() { emit(event) }
  })

  follower.finish()
  for event in follower.take_events() { emit(event) }
  emit(:ended(Ended { at: follower.now(), exit_code }))
  exit_code
}
