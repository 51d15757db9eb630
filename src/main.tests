// Runs the real main on a simulated machine, for the tests in the main_*.tests files.
import server/scenarios { CommandResult, run_command }

// Runs `check` on a machine that has these recordings, each under its name.
pub fn with_recordings(recordings: [(Text, Text)], check: fn()) {
  scenarios.run(main, autostart: false, () => {
    for (name, recording) in recordings { scenarios.write_file(name, recording) }
    check()
  })
}

pub fn expect_run(recording: Str, arguments: Str, expected: CommandResult) {
  with_recordings([("job", recording)], () => { expect run_command(arguments) == expected })
}

pub fn expect_output(recording: Str, arguments: Str, output: Str) {
  expect_run(recording, arguments, CommandResult {
    stdout: "Job: render hall.scene (2.0 s)\n{output}\n",
  })
}

// Returns the lines that follow the runs' own, with one space between their words.
pub fn planned(arguments: Str) -> List<Text> {
  ran = run_command("plan {arguments}")
  expect ran.exit_code == 0 and ran.stderr == ""
  lines = ran.stdout.lines().filter(line => not line.is_empty() and not line.starts_with("Job"))
  lines
    .map(line => line.words().list().join(" ").replace("/bin/", ""))
    .filter(line => not line.starts_with("FILES") and not line.starts_with("PEAK"))
}

// Reads a size such as "6.0 MiB" from the start of a text.
pub fn size_in(text: Str) -> Int {
  Memory.read(text.words().list()[..2].join(""))?.bytes else panic("a size is printed here")
}
