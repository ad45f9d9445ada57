// The only module that opens files.
import file_details
import io
import system { FsError }

pub const max_file_megabytes = 2
const max_file_bytes = max_file_megabytes * 1024 * 1024

// The player types the name, and may choose any file of theirs.
fn path_of(file: Str) -> Path {
  // Unless they're escaped, a Path takes a few private-use characters for other bytes.
  system.any_path(system.decode_file_name(file))
}

// Any typed byte that isn't UTF-8 has become U+FFFD, so the name that was meant is lost.
fn check_name_is_readable(file: Str) {
  if file.contains("\u{fffd}") { fail io.error(path_of(file), :not_utf8) }
}

// These can only name a folder, but io.save_new would take `w/` for the file `w`.
fn check_name_suits_a_file(file: Str) {
  if file.split('/').last() is "" | "." | ".." { fail io.error(path_of(file), :invalid) }
}

// The system calls a loop of links an invalid name, though the link has that very name.
fn blame_any_link_loop(path: Path, take error: io.Error) -> io.Error {
  if error.reason != :invalid { return error }
  found = io.stat_no_follow(path) catch _ { return error }
  if found?.kind == :link { io.error(path, :link) } else { error }
}

fn read_ordinary_file(path: Path) -> List<u8> {
  file_details.open_regular_file(path).read_all(max_file_bytes)
}

pub fn read(file: Str) -> List<u8> {
  check_name_is_readable(file)
  path = path_of(file)
  read_ordinary_file(path) catch error { fail blame_any_link_loop(path, error) }
}

// What's in the way of a save. It's none if the path leads to an ordinary file, or to nothing.
fn obstacle_at(path: Path) -> FsError? {
  match io.stat(path)?.kind {
    :file | none => none
    :folder => :is_folder
    else => :not_file
  }
}

pub type SaveOutcome = saved | already_exists

// Leaves any ordinary file alone, even one that appears in the meantime.
fn create(path: Path, text: Str) -> SaveOutcome {
  // A link may lead to a name that's free.
  io.save_new(file_details.resolve_link(path), text) catch io.Error { reason: :exists, .. } {
    if obstacle_at(path) is some(reason) { fail io.error(path, reason) }
    return :already_exists
  }

  :saved
}

fn overwrite(path: Path, text: Str) -> SaveOutcome {
  // io.save refuses a folder, but would write straight into a pipe or a device that's in /dev.
  if obstacle_at(path) == :not_file { fail io.error(path, :not_file) }
  io.save(path, text)
  :saved
}

// A disk can fail just after the file is in place, as its folder is synced. The old file is gone by
// then, so a refusal would be untrue.
fn is_saved_despite(error: io.Error, path: Path, text: Str) -> Bool {
  if error.reason is not :other | :full { return false }
  contents = read_ordinary_file(path) catch _ { return false }
  contents == text.bytes
}

// Writes the file in one step, so it never holds a part of the text.
pub fn save(file: Str, text: Str, may_replace: Bool) -> SaveOutcome {
  check_name_is_readable(file)
  check_name_suits_a_file(file)

  path = path_of(file)
  {
    if may_replace { overwrite(path, text) } else { create(path, text) }
  } catch error {
    if is_saved_despite(error, path, text) { return :saved }
    fail blame_any_link_loop(path, error)
  }
}
