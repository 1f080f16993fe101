// Which lines a facts file may have. None of this runs. syntax.stet is proved to accept just these,
// and the quick readings in scanning.stet to accept no others.
//
// A function that's named for a part of a line returns where the next token starts, or none if the
// line doesn't have that part at that position.
import ./syntax { blank, word_bytes }

// Each line that starts before `end` is a fact, or is blank apart from any comment.
pub spec fn accepts_up_to(text: [u8], end: Int) -> Bool {
  every start in 0..min(end, text.size) {
    if start == 0 or text[start - 1] == '\n' { accepts(text[start..].cut('\n').0) }
  }
}

pub const spaces = ascii_set_where(c => c.is_space())

pub spec fn accepts(whole_line: [u8]) -> Bool {
  opaque
  (code, comment) = whole_line.cut('#')
  if comment is some(words) and hides_a_line(words) { return false }
  line = code.trim_end_chars(spaces)
  line.is_empty() or is_fact(line)
}

// An editor may show what follows a CR as a line of its own.
pub spec fn hides_a_line(comment: [u8]) -> Bool { comment.trim_end_chars(spaces).has('\r') }

pub spec fn is_fact(line: [u8]) -> Bool { fact(line, next(line, 0)) == line.size }

pub spec fn fact(line: [u8], at: Int) -> Int? {
  claim spans(line, at, result)

  if keyword(line, at, "fn") is some(after) { return list(line, try name(line, after), false) }
  statement(line, try symbol(line, try name(line, at), ':'))
}

pub spec fn statement(line: [u8], at: Int) -> Int? {
  opaque

  claim spans(line, at, result)

  if symbol(line, at, '*') is some(after) {
    return value(line, try symbol(line, try name(line, after), '='))
  }

  if line.get(at) == '(' { return indirect_call(line, at) }
  if keyword(line, at, "return") is some(after) { return value(line, after) }

  after = try name(line, at)
  if has_arrow(line, after) {
    return value(line, try symbol(line, try field(line, after), '='))
  }

  if line.get(after) == '(' {
    list(line, after, true)
  } else {
    assignment(line, try symbol(line, after, '='))
  }
}

// What follows `to =`.
pub spec fn assignment(line: [u8], at: Int) -> Int? {
  opaque

  claim spans(line, at, result)

  if line.get(at) is some('*' | '&') { return name(line, next(line, at + 1)) }
  if line.get(at) == '(' { return indirect_call(line, at) }
  if keyword(line, at, "new") is some(after) { return name(line, after) }

  after = try value(line, at)
  if has_arrow(line, after) and name(line, at) is not none { return field(line, after) }
  if line.get(after) == '(' { list(line, after, true) } else { after }
}

// An arrow and a field's name, which may be a keyword.
pub spec fn field(line: [u8], at: Int) -> Int? {
  opaque

  claim spans(line, at, result)

  if not has_arrow(line, at) { return none }
  start = next(line, at + 2)
  first = try word(line, start).first()
  if first.is_digit() { none } else { next(line, start + word(line, start).size) }
}

pub spec fn has_arrow(line: [u8], at: Int) -> Bool {
  line.get(at) == '-' and line.get(at + 1) == '>'
}

pub spec fn indirect_call(line: [u8], at: Int) -> Int? {
  opaque

  claim spans(line, at, result)

  pointer = try symbol(line, try symbol(line, at, '('), '*')
  list(line, try symbol(line, try name(line, pointer), ')'), true)
}

pub spec fn list(line: [u8], at: Int, allows_numbers: Bool) -> Int? {
  opaque

  claim spans(line, at, result)

  first = try symbol(line, at, '(')
  symbol(line, first, ')') else items(line, first, allows_numbers)
}

// The rest of a list, with its closing parenthesis.
pub spec fn items(line: [u8], at: Int, allows_numbers: Bool) -> Int? {
  decreases line.size - at
  claim spans(line, at, result)

  after = try if allows_numbers { value(line, at) } else { name(line, at) }
  symbol(line, after, ')') else items(line, try symbol(line, after, ','), allows_numbers)
}

pub spec fn name(line: [u8], at: Int) -> Int? {
  claim spans(line, at, result)

  if is_name(word(line, at)) { next(line, at + word(line, at).size) } else { none }
}

pub spec fn value(line: [u8], at: Int) -> Int? {
  claim spans(line, at, result)

  if is_value(word(line, at)) { next(line, at + word(line, at).size) } else { none }
}

pub spec fn keyword(line: [u8], at: Int, expected: [u8]) -> Int? {
  require expected.size > 0
  claim spans(line, at, result)

  if word(line, at) == expected { next(line, at + expected.size) } else { none }
}

pub spec fn symbol(line: [u8], at: Int, expected: u8) -> Int? {
  claim if expected != '#' { spans(line, at, result) }

  if line.get(at) == expected { next(line, at + 1) } else { none }
}

pub spec fn is_name(text: [u8]) -> Bool { is_value(text) and not text[0].is_digit() }

pub spec fn is_value(text: [u8]) -> Bool {
  not text.is_empty() and not is_keyword(text) and every byte in text { word_bytes.has(byte) }
}

pub spec fn is_keyword(text: [u8]) -> Bool {
  text == "fn".bytes or text == "new".bytes or text == "return".bytes
}

pub spec fn word(line: [u8], at: Int) -> [u8] {
  if 0 <= at <= line.size { line[at..line.skip(at, word_bytes)] } else { [] }
}

pub spec fn next(line: [u8], at: Int) -> Int {
  if 0 <= at <= line.size { line.skip(at, blank) } else { at }
}

// No part is empty, or has the start of a comment in it.
pub spec fn spans(line: [u8], start: Int, found: Int?) -> Bool {
  end = found else return true
  0 <= start < end <= line.size and every at in start..end { line[at] != '#' }
}
