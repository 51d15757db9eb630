// Lays out what a recording shows, and what to do about it.
import printf
import unicode
import ./advice { Advice, Setup, Share }
import ./groups { Group }
import ./history { History }
import ./reading { File }
import ./recording { Micros }

fn size_text(bytes: Int) -> Text { printf.format_size(bytes, :binary) }

// Rounds up, so that a folder of the size that's shown is large enough.
fn space_text(bytes: Int) -> Text {
  var unit = i128(1)
  while unit * 1024 <= bytes { unit *= 1024 }
  tenths = (i128(bytes) * 10 + unit - 1) / unit
  size_text(Int(min(tenths * unit / 10, Int.max_value())))
}

expect space_text(1023) == "1023 B"
expect space_text(1024) == "1.0 KiB"
expect space_text(1025) == "1.1 KiB"
expect space_text((1 << 20) - 1) == "1.0 MiB"
expect space_text(Int.max_value()) == "8.0 EiB"

fn time_text(time: Micros) -> Text {
  if time < 1_000_000 { return "{(F64(time) / 1000.0).to_fixed(1)} ms" }
  "{(F64(time) / 1_000_000.0).to_fixed(1)} s"
}

// Lines up a table whose first `number_columns` columns hold numbers.
fn table_text(
  take headings: List<Text>,
  take rows: List<List<Text>>,
  number_columns: Size,
) -> Text {
  unicode.format_table([headings] + rows, List.filled(number_columns, unicode.Align.right))
}

// Names the job, and gives every reason to doubt what follows.
fn job_lines(label: Str, history: History) -> Text {
  command = printf.replace_control_chars(history.started.command.join(" "))
  var text = "{label}: {command} ({time_text(history.ended.at)})\n"
  if history.ended.exit_code != 0 {
    text += "Warning: the job exited with {history.ended.exit_code}, so a full run may need more.\n"
  }

  if history.ended.seal is none {
    text += "Warning: this recording has no checksum, so damage can't be seen. Record it again.\n"
  }

  if not history.started.has_handlers {
    text += "Warning: this recording is too old to show who else handles lasting work. Record it again.\n"
  } else if not history.started.has_arrivals {
    text += "Warning: this recording is too old to show all that's renamed, replaced or mapped. Record it again.\n"
  }

  for gap in history.gaps { text += "Warning: {gap.warning}.\n" }
  text
}

fn heading(history: History) -> Text { job_lines("Job", history) + "\n" }

fn group_row(group: Group) -> List<Text> {
  files = group.files
  lifetimes = files.filter_map(file => file.lifetime()).sorted()
  [
    "{files.size}",
    "{group.outliving_count()}",
    "{files.count(file => file.usage.was_nameless)}",
    space_text(group.peak),
    size_text(files.sum(file => file.usage.bytes_written)),
    size_text(files.sum(file => file.usage.bytes_read)),
    "{files.count(file => file.was_reread())}",
    "{files.count(file => file.was_mapped())}",
    lifetimes.get(lifetimes.size / 2).map(time => time_text(time)) else "-",
    lifetimes.last().map(time => time_text(time)) else "-",
    group.origin.program,
    group.origin.folder,
  ]
}

const no_files = "The job made no files.\n"

// A row for each group, with the busiest first.
pub fn of_groups(history: History, groups: [Group]) -> Text {
  if groups.is_empty() { return heading(history) + no_files }

  headings: List<Text> = [
    "FILES", "OUTLIVE", "NAMELESS", "PEAK", "WRITTEN", "READ", "REREAD", "MAPPED", "MEDIAN LIFE",
    "LONGEST", "PROGRAM", "FOLDER",
  ]
  var rows = groups.map(group => (group.traffic(), group_row(group)))
  rows.sort_by_int(((traffic, _)) => -traffic)
  heading(history) + table_text(headings, rows.map(((_, row)) => row), 10)
}

fn signs(file: File) -> Text {
  var found = List<Str>()
  if file.usage.was_nameless { found.push("nameless") }
  if file.usage.bytes_read > 0 {
    found.push(if file.was_reread() { "reread" } else { "read" })
  }

  if file.was_mapped() { found.push("mapped") }
  if found.is_empty() { "-" } else { found.join(",") }
}

fn file_row(file: File) -> List<Text> {
  [
    time_text(file.made_at),
    file.lifetime().map(time => time_text(time)) else "outlives",
    size_text(file.largest_size),
    size_text(file.usage.bytes_written),
    size_text(file.usage.bytes_read),
    signs(file),
    file.origin.program,
    file.origin.folder,
    file.name,
  ]
}

// A row for each file, in the order that they were made.
pub fn of_files(history: History) -> Text {
  if history.files.is_empty() { return heading(history) + no_files }

  headings: List<Text> = [
    "MADE", "LIFE", "LARGEST", "WRITTEN", "READ", "SIGNS", "PROGRAM", "FOLDER", "NAME",
  ]
  heading(history) + table_text(headings, history.files.map(file => file_row(file)), 5)
}

fn plan_row(group: Group) -> List<Text> {
  [
    "{group.files.size}",
    space_text(group.peak),
    size_text(advice.scratch_traffic(group)),
    group.origin.program,
    group.origin.folder,
  ]
}

fn plan_heading(names: [Text], runs: [History]) -> Text {
  if runs is [only] { return heading(only) }

  var text = ""
  for at, run in runs {
    text += job_lines("Job {printf.replace_control_chars(names[at])}", run)
  }

  text + "\n"
}

fn share_table(names: [Text], shares: [Share]) -> Text {
  rows: List<List<Text>> = List.filled_by(shares.size, at => {
    [space_text(shares[at].peak), size_text(shares[at].saving), names[at]]
  })

  table_text(["PEAK", "SAVED", "RECORDING"], rows, 2)
}

fn plan_summary(advised: Advice, setup: Setup) -> Text {
  Advice { groups, plan, shares } = advised
  if not plan.chosen.has(true) {
    return "Nothing is worth moving into {size_text(setup.memory)} of memory.\n"
  }

  opening = if shares.size == 1 {
    "Together they peak at"
  } else {
    "With up to {setup.at_once} running at once, they need"
  }

  scratch = groups.sum(group => advice.scratch_traffic(group))
  var text = "{opening} {space_text(plan.peak)} of the {space_text(setup.memory)} allowed.\n"
  text += "That saves about {size_text(plan.saving)} of the {size_text(scratch)} of scratch traffic.\n"
  if not plan.is_best {
    text += "There were too many choices to try them all, so another may save more.\n"
  }

  for number, group in groups {
    if not plan.chosen[number] or group.outliving_count() == 0 { continue }
    place = printf.replace_control_chars("{group.origin.program} in {group.origin.folder}")
    text += "Warning: copy out the {group.outliving_count().with_noun("file", "files")} left by {place}.\n"
  }

  text
}

// The groups to move and the groups to leave, each with the most scratch traffic first. `names` has
// the name of each run's recording.
pub fn of_plan(names: [Text], runs: [History], advised: Advice, setup: Setup) -> Text {
  Advice { groups, plan, shares } = advised
  var text = plan_heading(names, runs)
  if groups.is_empty() { return text + no_files }

  var order = List.filled_by(groups.size, number => number)
  order.sort_by_int(number => -advice.scratch_traffic(groups[number]))
  moved = order.filter(number => plan.chosen[number]).map(number => plan_row(groups[number]))
  left = order.filter(number => not plan.chosen[number]).map(number => {
    plan_row(groups[number])
      + [advice.reason_to_stay(groups[number], setup.memory, setup.mixed).text]
  })

  headings: List<Text> = ["FILES", "PEAK", "TRAFFIC", "PROGRAM", "FOLDER"]
  if not moved.is_empty() {
    text += "Move into memory:\n{table_text(headings, moved, 3)}\n"
  }

  if not left.is_empty() {
    text += "Leave in place:\n{table_text(headings + ["WHY"], left, 3)}\n"
  }

  if runs.size > 1 and not moved.is_empty() { text += "Each run:\n{share_table(names, shares)}\n" }

  text + plan_summary(advised, setup)
}
