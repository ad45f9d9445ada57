// The only module that opens files.
import io
import system

const max_file_bytes = 2 * 1024 * 1024

// The player types the name, and may choose any file of theirs.
fn path_of(file: Str) -> Path { system.any_path(file) }

pub fn read(file: Str) -> List<u8> { io.read(path_of(file), max_file_bytes) }
