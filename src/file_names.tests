// Types odd bytes at the real main, as the names of files.
import io
import system
import server/scenarios { read_file, run_command }
import ./main { with_game }
import ./samples { goat_pass }

test "names that aren't UTF-8 are refused, and can't be taken for each other" with scenarios {
  with_game(() => {
    typed = concat(["save caf", [u8(0xe9)], "\nsave caf", [u8(0xe8)], "\nload caf", [u8(0xe9)]])
    why = "caf\u{fffd}: its name has a character that can't be read.\n\n"
    expect run_command("", input: typed).stdout
      .ends_with("Can't save {why}Can't save {why}Can't load {why}")
    expect read_file("caf\u{fffd}") is none
  })
}

type HighByte = u8 where it >= 0x80
type NameChar = Char where it is not '\0' | '\n' | '/'

// In a Path, a few private-use characters stand in for the bytes that aren't UTF-8.
type NamePart = character(NameChar) | byte(HighByte) | stand_in(HighByte)
type NameParts = List<NamePart> where it.size <= 8

fn NamePart.bytes(self) -> List<u8> {
  match self {
    :character(character) => concat(["{character}"])
    :byte(byte) => [byte]
    :stand_in(byte) => concat([system.decode_file_name([byte])])
  }
}

test "whatever bytes are typed, load and save use the file of just that name, or refuse it" (
  parts: NameParts,
) with scenarios {
  set_time_limit(120s)
  with_game(() => {
    name = concat(["<", parts.flat_map(part => part.bytes()), ">"])
    is_readable = name.utf8() is some(text) and not text.contains("\u{fffd}")
    refusal = "its name has a character that can't be read.\n\n"
    io.make_folders("saves")
    saved = run_command("", input: concat(["save saves/", name])).stdout
    written = io.list_names("saves").map(listed => system.raw_name_bytes(listed))
    expect if is_readable { written == [name] } else { written == [] and saved.ends_with(refusal) }

    io.make_folders("loads")
    io.save("loads/{system.decode_file_name(name)}", goat_pass)
    loaded = run_command("", input: concat(["load loads/", name])).stdout
    expect if is_readable { loaded.contains("Loaded 1 valley") } else { loaded.ends_with(refusal) }
  })
}
