// Runs a job and writes its recording.
import io
import sockets { SignalQueue }
import system
import ./linux { Linux }
import ./recording { Ended, Event, Missed, Started }
import ./tracer

// Returns the job's exit code. The file is only replaced by a whole recording.
pub fn record(command: [Text], output: Path) -> u8 {
  tracer.with_signals_held(signals => {
    var exit_code: u8 = 0
    io.save_with(output, add => {
      exit_code = run_job(command, signals, event => {
        // A full disk is no reason to abandon the job. The save fails once the job has ended.
        add(event.line()) catch _ {}
      })
    })

    exit_code
  })
}

fn run_job(command: [Text], signals: SignalQueue, emit: fn(Event)) -> u8 {
  emit(:started(Started { command: copy command }))
  start = Clock.monotonic()
  exit_code =
    tracer.trace_job(command.map(word => system.raw_name_bytes(word)), signals, (_, _) => {})
  if Linux.has_tasks() { emit(:missed(Missed { gap: :left_running })) }
  emit(:ended(Ended { at: (Clock.monotonic() - start).micros(), exit_code }))
  exit_code
}
