// Lays out what a recording shows.
import printf
import unicode
import ./groups { Group }
import ./history { File, History }
import ./recording { Micros }

fn size_text(bytes: Int) -> Text { printf.format_size(bytes, :binary) }

fn time_text(time: Micros) -> Text {
  if time < 1_000_000 { return "{(F64(time) / 1000.0).to_fixed(1)} ms" }
  "{(F64(time) / 1_000_000.0).to_fixed(1)} s"
}

// Lines up a table whose first `number_columns` columns hold numbers.
fn table_text(
  take headings: List<Text>,
  take rows: List<List<Text>>,
  number_columns: Size,
) -> Text {
  unicode.format_table([headings] + rows, List.filled(number_columns, unicode.Align.right))
}

// Names the job, and gives every reason to doubt what follows.
fn heading(history: History) -> Text {
  command = printf.replace_control_chars(history.command.join(" "))
  var text = "Job: {command} ({time_text(history.ended.at)})\n"
  if history.ended.exit_code != 0 {
    text += "Warning: the job exited with {history.ended.exit_code}, so a full run may need more.\n"
  }

  for gap in history.gaps { text += "Warning: {gap.warning}.\n" }
  text + "\n"
}

fn group_row(group: Group) -> List<Text> {
  files = group.files
  lifetimes = files.filter_map(file => file.lifetime()).sorted()
  [
    "{files.size}",
    "{group.outliving_count()}",
    "{files.count(file => file.usage.was_nameless)}",
    size_text(group.peak),
    size_text(files.sum(file => file.usage.bytes_written)),
    size_text(files.sum(file => file.usage.bytes_read)),
    "{files.count(file => file.was_reread())}",
    "{files.count(file => file.usage.bytes_mapped > 0)}",
    lifetimes.get(lifetimes.size / 2).map(time => time_text(time)) else "-",
    lifetimes.last().map(time => time_text(time)) else "-",
    group.origin.program,
    group.origin.folder,
  ]
}

const no_files = "The job made no files.\n"

// A row for each group, with the busiest first.
pub fn of_groups(history: History, groups: [Group]) -> Text {
  if groups.is_empty() { return heading(history) + no_files }

  headings: List<Text> = [
    "FILES", "OUTLIVE", "NAMELESS", "PEAK", "WRITTEN", "READ", "REREAD", "MAPPED", "MEDIAN LIFE",
    "LONGEST", "PROGRAM", "FOLDER",
  ]
  var rows = groups.map(group => (group.traffic(), group_row(group)))
  rows.sort_by_int(((traffic, _)) => -traffic)
  heading(history) + table_text(headings, rows.map(((_, row)) => row), 10)
}

fn signs(file: File) -> Text {
  var found = List<Str>()
  if file.usage.was_nameless { found.push("nameless") }
  if file.usage.bytes_read > 0 {
    found.push(if file.was_reread() { "reread" } else { "read" })
  }

  if file.usage.bytes_mapped > 0 { found.push("mapped") }
  if found.is_empty() { "-" } else { found.join(",") }
}

fn file_row(file: File) -> List<Text> {
  [
    time_text(file.made_at),
    file.lifetime().map(time => time_text(time)) else "outlives",
    size_text(file.largest_size),
    size_text(file.usage.bytes_written),
    size_text(file.usage.bytes_read),
    signs(file),
    file.origin.program,
    file.origin.folder,
    file.name,
  ]
}

// A row for each file, in the order that they were made.
pub fn of_files(history: History) -> Text {
  if history.files.is_empty() { return heading(history) + no_files }

  headings: List<Text> = [
    "MADE", "LIFE", "LARGEST", "WRITTEN", "READ", "SIGNS", "PROGRAM", "FOLDER", "NAME",
  ]
  heading(history) + table_text(headings, history.files.map(file => file_row(file)), 5)
}
