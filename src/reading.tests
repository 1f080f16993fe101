import system { FakeDisk }

with Fs, Disk, FileInfo, FileControl = FakeDisk.new()

const mark = "\u{feff}"

// Returns the file's text, however it's read and wherever it's cut into pieces of whole lines.
fn text_of(contents: [u8], size: u8) -> Text {
  io.save("facts", contents)
  pieces = if each(false, true) {
    read_in_order(io.reader("facts"), 1 + size % 20)  // as a pipe is
  } else {
    read_pieces("facts", 1 + size % 20)
  }

  for at in 1..pieces.size { expect pieces[at - 1].ends_with("\n") }
  pieces.join("")
}

test "the pieces are whole lines, and together they're the file without a first mark" (
  lines: List<(u8, Text)>,
  size: u8,
) {
  text = lines.map(((marks, line)) => mark.repeat(marks % 3) + line).join("\n")
  expect text_of(text, size).trim_suffix("\n") == text.trim_prefix(mark).trim_suffix("\n")
}

test "a byte that isn't UTF-8 leaves the rest as it is, in any piece" {
  contents = concat(["a\nb\nc\n", [each(u8(0x80), 0xe9, 0xf0, 0xff)], "\nd\n"])
  expect text_of(contents, each(0, 2, 19)) == "a\nb\nc\n\u{fffd}\nd\n"
}
