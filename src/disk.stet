// The only module that opens files.
import io
import system

const max_file_bytes = 2 * 1024 * 1024

// The player types the name, and may choose any file of theirs.
fn path_of(file: Str) -> Path { system.any_path(file) }

pub fn read(file: Str) -> List<u8> { io.read(path_of(file), max_file_bytes) }

// Replaces the file in one step, so it never holds a part of the text.
pub fn save(file: Str, text: Str) {
  io.save(path_of(file), text) catch error {
    // A disk can fail just after that step, as the folder is synced. The old file is gone by then,
    // so a refusal would be untrue.
    if not (error.reason is :other | :full and holds(file, text)) { fail error }
  }
}

fn holds(file: Str, text: Str) -> Bool {
  contents = read(file) catch _ { return false }
  contents == text.bytes
}
