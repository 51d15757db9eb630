// Works out what this program was started with. Stet's runtime changes some of that before main,
// and the job would inherit the changes.
import exec
import unix { Process, SignalKind }
import ./linux { Inheritance, Linux }
import ./signals { bit }

pub fn inheritance() -> Inheritance {
  Inheritance {
    max_open_files: open_file_limit(),
    blocked_signals: blocked_signals(),
    closed_streams: [0, 1, 2].filter(stream => was_closed(stream)),
  }
}

// Stet raises this program's limit as it starts, which would break a job that uses select(). Only a
// child that Stet starts itself gets the old limit back, so this asks one.
fn open_file_limit() -> Int {
  limits = exec.output("/bin/cat /proc/self/limits", timeout: 60s)
  row = limits.cut_text("Max open files").1 else panic("Linux lists this limit")
  row.words().first()?.to_int() else panic("this limit is always a number")
}

// Linux refuses to start a program that has an argument as long as this.
const too_long = 128 * 1024

// Stet blocks many signals, and only puts the old mask back to replace this program with another.
// So this watches it try, with a command that's sure to be refused.
fn blocked_signals() -> u64 {
  Linux.start_watching_mask()
  start = exec.Start { input_permit: exec.any_input() }
  _ = exec.replace("/bin/false {exec.any_argument("x".repeat(too_long))}", start)
  Linux.stop_watching_mask()
}

// Stet fills a closed stream with a /dev/null that's open the wrong way. But so does nohup, and so
// may a parent, which then has it open too.
fn was_closed(stream: Int) -> Bool {
  Linux.is_backward_null(stream)
    and not (stream == 0 and is_under_nohup())
    and not Linux.is_shared_with_parent(stream)
}

fn is_under_nohup() -> Bool {
  signals.state_of(Process.pid()).ignores(bit(SignalKind.hup.number))
}
