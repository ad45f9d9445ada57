// The only module that opens files.
import file_details
import io
import system

const max_file_bytes = 2 * 1024 * 1024

// The player types the name, and may choose any file of theirs.
fn path_of(file: Str) -> Path {
  // Unless they're escaped, a Path takes a few private-use characters for other bytes.
  path = system.any_path(system.decode_file_name(file))

  // Any typed byte that isn't UTF-8 has become this character, so the name that was meant is lost.
  if file.contains("\u{fffd}") { fail io.error(path, :not_utf8) }
  path
}

// The system calls a loop of links an invalid name, though the link has that very name.
fn explained(path: Path, take error: io.Error) -> io.Error {
  if error.reason != :invalid { return error }
  found = io.stat_no_follow(path) catch _ { return error }
  if found?.kind == :link { io.error(path, :link) } else { error }
}

pub fn read(file: Str) -> List<u8> {
  path = path_of(file)
  file_details.open_regular_file(path).read_all(max_file_bytes) catch error {
    fail explained(path, error)
  }
}

// Fails with :exists if there's an ordinary file, even one that appears in the meantime.
fn create(path: Path, text: Str) {
  // A link may lead to a name that's free.
  io.save_new(file_details.resolve_link(path), text) catch io.Error { reason: :exists, .. } {
    fail io.error(path, match io.stat(path)?.kind {
      :file | none => :exists
      :folder => :is_folder
      else => :not_file
    })
  }
}

fn overwrite(path: Path, text: Str) {
  // io.save would write straight into a pipe or a device that's in /dev.
  if io.stat(path)?.kind is some(kind) and kind is not :file | :folder {
    fail io.error(path, :not_file)
  }

  io.save(path, text)
}

// Writes the file in one step, so it never holds a part of the text.
pub fn save(file: Str, text: Str, may_replace: Bool) {
  path = path_of(file)

  // These can only name a folder, but io.save_new would take `w/` for the file `w`.
  if file.split('/').last() is "" | "." | ".." { fail io.error(path, :invalid) }

  {
    if may_replace { overwrite(path, text) } else { create(path, text) }
  } catch error {
    // A disk can fail just after that step, as the folder is synced. The old file is gone by then,
    // so a refusal would be untrue.
    if not (error.reason is :other | :full and holds(file, text)) { fail explained(path, error) }
  }
}

fn holds(file: Str, text: Str) -> Bool {
  contents = read(file) catch _ { return false }
  contents == text.bytes
}
