const usual = [
  "fn f()",
  "fn main(a, @b)",
  "f: p = new Box",
  "f: p = &g",
  "fnord: returned = newest",
  "f: p = 0",
  "f: return q",
  "f: p = *q",
  "f: *p = 0",
  "f: g()",
  "f: r = g(a, 1)",
  "f: (*p)(a)",
  "f: r = (*p)()",
]

const tokens = [
  "",
  " ",
  "\t",
  "\r",
  "\n",
  "#",
  ":",
  "=",
  "*",
  "&",
  "(",
  ")",
  ",",
  "->",
  "->x",
  "0",
  "x",
  "@",
  "é",
  "\u{0}",
]

// Fails if the line is skipped, unless the grammar takes it for a local line of f.
fn is_skipped(line: Str) -> Bool {
  text = "{line}\n{"x".repeat(window_size)}"
  var scanner = Scanner.new(Passage { text, size: 1, first_line: 1 })
  scanner.skip_local_lines("f")
  if scanner.number == 0 { return false }

  (skipped, size) = any_line(text, 0, 1)
  expect scanner.end == size
    and skipped.function == "f"
    and skipped.kind is :assign | :load | :store
  expect not syntax.is_global(skipped.left) and not syntax.is_global(skipped.right)
  true
}

// Fails if either quick reading takes the line for anything but what the grammar does.
fn is_read_quickly(line: Str) -> Bool {
  _ = is_skipped(line)
  text = "{line}\n{"x".repeat(window_size)}"
  quick = usual_line(text, 0) else return false
  expect quick == any_line(text, 0, 1)
  true
}

test "each kind of line is read quickly, with either ending" {
  for line in usual { expect is_read_quickly(line) and is_read_quickly("{line}\r") }
}

expect usual.filter(line => is_skipped(line)) == ["f: p = 0", "f: p = *q", "f: *p = 0"]

test "the quick reading agrees with the parser after any one change to a line" {
  set_time_limit(120s)
  for line in usual {
    for at in 0..=line.size {
      for end in at..=min(at + 2, line.size) {
        for token in tokens { _ = is_read_quickly("{line[..at]}{token}{line[end..]}") }
        for word in ["fn", "new", "return"] {
          _ = is_read_quickly("{line[..at]}{word}{line[end..]}")
        }
      }
    }
  }
}

test "the quick reading agrees with the parser on a name of any length" {
  set_time_limit(120s)
  for line in usual {
    for at in 0..=line.size {
      for size in 20..66 {
        _ = is_read_quickly("{line[..at]}{"x".repeat(size)}{line[at..]}")
      }
    }
  }
}

test "the quick reading agrees with the parser after several changes to a line" (
  choice: u8,
  changes: List<(u8, u8)>,
) {
  var line = "{usual[Int(choice) % usual.size]}"
  for (position, token) in changes {
    at = line.first_bytes(Int(position) % (line.size + 1)).size
    line.insert(at, tokens[Int(token) % tokens.size])
    _ = is_read_quickly(line)
  }
}

test "lines are numbered, and blank ones are passed over" {
  text = "f: g( a,b )  # why\n\n  # only this\r\nfn g(x)\nnot in the passage"
  var scanner = Scanner.new(Passage { text, size: 43, first_line: 7 }), seen = List<Text>()
  while scanner.next() is some(line) {
    seen.push("{scanner.number} at {scanner.start}: {line.text}")
    var arguments = line.arguments
    while next_argument(edit arguments) is some(name) { seen.push(name) }
  }

  expect seen == ["7 at 0: f: g( a,b )", "a", "b", "10 at 35: fn g(x)", "x"]
}
