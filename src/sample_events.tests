// The events of recordings that are written by hand, for the tests of several modules.
import ./recording { Arrived, Event, FolderGone, Gone, Handled, Made, Origin, Resized, Usage, Used }

pub const mib = 1 << 20

pub fn origin(program: Str, folder: Str) -> Origin { Origin { program: "/bin/{program}", folder } }

pub fn usage(written: Size, read_back: Size) -> Usage {
  Usage { bytes_written: written * mib, bytes_read: read_back * mib }
}

pub fn made(
  file: Size,
  ms: Size,
  program: Str,
  folder: Str,
  size: Size,
  usage: Usage,
) -> List<Event> {
  is_in_memory = folder == "/dev/shm"
  [
    :made(Made {
      file,
      at: ms * 1000,
      origin: origin(program, folder),
      name: "f{file}",
      is_in_memory,
    }),
    :resized(Resized { file, size }),
    :used(Used { file, usage }),
  ]
}

// A file that's made as the job starts, and written once. Its size is in MiB.
pub fn written(file: Size, program: Str, folder: Str, size: Size) -> List<Event> {
  made(file, 0, program, folder, size * mib, usage(size, 0))
}

pub fn gone(file: Size, ms: Size = 0) -> List<Event> { [:gone(Gone { file, at: ms * 1000 })] }

pub fn handled(file: Size, program: Str, folder: Str) -> List<Event> {
  [:handled(Handled { file, by: origin(program, folder) })]
}

pub fn arrived(program: Str, from: Str, folder: Str) -> List<Event> {
  [:arrived(Arrived { from, by: origin(program, folder) })]
}

pub fn folder_gone(folder: Str, within: Str) -> List<Event> {
  [:folder_gone(FolderGone { folder, within })]
}

// The tiles overlap the shadow map, and both are gone before the encoder starts. The renderer's
// output is in the same folder as one of its temporary files.
pub fn render_events() -> List<Event> {
  made(0, 0, "render", "/tmp", 4 * mib, Usage { ..usage(4, 12), was_nameless: true })
    + made(1, 10, "render", "/tmp", 2 * mib, usage(2, 2))
    + made(2, 20, "shade", "/tmp", 5 * mib, Usage { bytes_mapped: 10 * mib })
    + gone(1, 30)
    + gone(2, 40)
    + gone(0, 1500)
    + made(3, 1600, "encode", "/tmp", 8 * mib, usage(8, 0))
    + gone(3, 1700)
    + made(4, 1700, "render", "/work", mib, usage(1, 1))
    + gone(4, 1800)
    + made(5, 1800, "render", "/work", 3 * mib, usage(3, 0))
    + made(6, 1900, "encode", "/dev/shm", mib, usage(1, 0))
    + gone(6, 1950)
}
