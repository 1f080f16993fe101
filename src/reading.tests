import system { FakeDisk }

with Fs, Disk, FileInfo, FileControl = FakeDisk.new()

test "the pieces are whole lines, and together they're the file" (lines: List<Text>, size: u8) {
  text = lines.join("\n")
  io.save("facts", text)
  pieces = if each(false, true) {
    read_in_order(io.reader("facts"), 1 + size % 20)  // as a pipe is
  } else {
    read_pieces("facts", 1 + size % 20)
  }

  expect pieces.join("").trim_suffix("\n") == text.trim_suffix("\n")
  for at in 1..pieces.size { expect pieces[at - 1].ends_with("\n") }
}

test "a byte that isn't UTF-8 is refused, in any piece" {
  io.save("facts", concat(["a\nb\nc\n", [u8(255)], "\nd\n"]))
  expect read_pieces("facts", each(1, 3, 100)) fails NotText {}
}
