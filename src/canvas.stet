// A sheet of characters, which grows to the right and downward as it's drawn on.

pub type Canvas { rows: List<List<Char>> }

pub fn Canvas.new() -> Canvas { Canvas { rows: [] } }

pub fn Canvas.write(edit self, x: Size, y: Size, text: Str) {
  @rows.grow_to(y + 1, [])
  edit row = @rows[y]
  for offset, char in text.char_list() {
    row.grow_to(x + offset + 1, ' ')
    row[x + offset] = char
  }
}

pub fn Canvas.is_blank(self, x: Size, y: Size) -> Bool { @rows.get(y)?.get(x) is none | some(' ') }

// The rows, with no spaces at their ends, and no newline after the last.
pub fn Canvas.text(self) -> Text {
  @rows.map(row => Text(row.map(char => "{char}").join("").trim_end())).join("\n")
}

test "later writing covers earlier writing" {
  var canvas = Canvas.new()
  canvas.write(1, 2, "─── ")
  canvas.write(2, 2, "║")
  canvas.write(0, 0, "a")
  expect canvas.text() == "a\n\n ─║─"
}
