// Why a line that's read quickly is one that the grammar accepts.
part of scanning

spec fn line_at(text: [u8], at: Int) -> [u8] {
  if 0 <= at <= text.size { text[at..].cut('\n').0 } else { [] }
}

// The line at `at` is one that the grammar accepts, and has this size with its ending.
spec fn is_accepted(text: [u8], at: Int, size: Int) -> Bool {
  grammar.accepts(line_at(text, at)) and size == line_at(text, at).size + 1
}

spec fn is_reading(text: [u8], at: Int, line: Line, size: Int) -> Bool {
  is_accepted(text, at, size) and (line.text.is_empty() or grammar.is_name(line.function))
}

spec fn is_bare_fact(line: [u8]) -> Bool {
  grammar.is_fact(line) and line.last() is some(last) and not last.is_space()
}

// The window begins with a line of this size, and its breaks are right.
spec fn Window.shows(self, size: Int) -> Bool {
  @bytes.size == window_size
    and 0 <= size < 63
    and @bytes[size] is '\n' | '\r'
    and @bytes.is_prefix_of(@text.bytes)
    and has_bit(@breaks, 63)
    and every at in 0..63 {
      has_bit(@breaks, at) == not syntax.word_bytes.has(@bytes[at])
    }
}

spec fn Window.is_token(self, at: Int) -> Bool {
  @bytes.get(at) is some(byte) and not byte.is_space()
}

// What the grammar found runs to the end of the line, with no spaces after it.
spec fn Window.is_end(self, size: Int, found: Int?) -> Bool {
  found == size and @is_token(size - 1)
}

proof fn Window.a_word_is_a_token(self, size: Int, start: Int, end: Int) {
  require @shows(size), 0 <= start <= size, start < end <= 63
  require has_bit(@breaks, end), every at in start..end { not has_bit(@breaks, at) }
  require not grammar.is_keyword(@bytes[start..end])
  claim end <= size and @is_token(start) and @is_token(end - 1)
  claim has_value(@bytes[..size], start, end) and grammar.is_value(@bytes[start..end])
}

// All that the grammar finds where a name or a number runs from `start` to `end`.
spec fn has_value(line: [u8], start: Int, end: Int) -> Bool {
  after = grammar.next(line, end)
  0 <= start < end <= line.size
    and syntax.word_bytes.has(line[start])
    and grammar.value(line, start) == after
    and (line[start].is_digit() or grammar.name(line, start) == after)
    and grammar.keyword(line, start, "fn") is none
    and grammar.keyword(line, start, "new") is none
    and grammar.keyword(line, start, "return") is none
}

proof fn a_word_is_a_value(line: [u8], start: Int, end: Int) {
  require 0 <= start < end <= line.size, end == line.size or not syntax.word_bytes.has(line[end])
  require grammar.is_value(line[start..end])
  claim has_value(line, start, end)
}

proof fn Window.a_keyword_is_a_token(self, size: Int, at: Int, keyword: [u8]) {
  require @shows(size), 0 <= at <= size, grammar.is_keyword(keyword)
  require appears_at(@bytes, keyword, at), @bytes[at + keyword.size] == ' '
  claim at + keyword.size < size
  claim grammar.keyword(@bytes[..size], at, keyword)
    == grammar.next(@bytes[..size], at + keyword.size + 1)
}

// A copy, a load or a store, with the usual spacing.
proof fn a_move_is_a_statement(line: [u8], at: Int, left_end: Int) {
  spec is_store = line.get(at) == '*'
  spec is_load = line.get(left_end + 3) == '*'
  spec left = at + Int(is_store)
  spec right = left_end + 3 + Int(is_load)

  require has_value(line, left, left_end),
    not line[left].is_digit(),
    has_value(line, right, line.size)
  require line[left_end] == ' ', line[left_end + 1] == '=', line[left_end + 2] == ' '
  require not (is_load and (is_store or line[right].is_digit()))

  claim grammar.statement(line, at) == line.size
}

// A call, whose callee's name or reference runs from `start` to `end`.
proof fn a_call_is_a_statement(line: [u8], at: Int, start: Int, end: Int, list: Int) {
  require 0 <= at, has_value(line, start, end), not line[start].is_digit()
  require (start == at and list == end)
    or (start == at + 2
      and list == end + 1
      and line[at] == '('
      and line[at + 1] == '*'
      and line.get(end) == ')')
  require line.get(list) == '(', grammar.list(line, list, true) == line.size
  claim grammar.statement(line, at) == line.size and grammar.assignment(line, at) == line.size
}

proof fn a_statement_is_a_fact(line: [u8], colon: Int) {
  require has_value(line, 0, colon), not line[0].is_digit(), colon + 2 < line.size
  require line[colon] == ':', line[colon + 1] == ' ', not line[colon + 2].is_space()
  require grammar.statement(line, colon + 2) == line.size
  claim grammar.is_fact(line)
}

// After a function's name, `rest` has a copy, a load or a store between locals, up to `end`.
spec fn is_local_move(rest: [u8], left_end: Int, end: Int) -> Bool {
  is_store = rest.get(2) == '*'
  is_load = rest.get(left_end + 3) == '*'
  (left, right) = (2 + Int(is_store), left_end + 3 + Int(is_load))
  is_local(rest, left, left_end)
    and is_local(rest, right, end)
    and rest[0] == ':'
    and rest[1] == ' '
    and rest.get(left_end) == ' '
    and rest.get(left_end + 1) == '='
    and rest.get(left_end + 2) == ' '
    and not rest[left].is_digit()
    and not (is_load and (is_store or rest[right].is_digit()))
}

spec fn is_local(rest: [u8], start: Int, end: Int) -> Bool {
  0 <= start < end <= rest.size
    and not grammar.is_keyword(rest[start..end])
    and every at in start..end { local_bytes.has(rest[at]) }
}

proof fn a_local_is_a_value(function: [u8], rest: [u8], size: Int, start: Int, end: Int) {
  require is_local(rest, start, end), end <= size <= rest.size, end == size or rest[end] == ' '
  claim has_value(function + rest[..size], function.size + start, function.size + end)
}

proof fn a_local_move_is_a_fact(function: [u8], rest: [u8], left_end: Int, end: Int) {
  require grammar.is_name(function), is_local_move(rest, left_end, end)
  claim is_bare_fact(function + rest[..end])

  line = function + rest[..end]
  a_word_is_a_value(line, 0, function.size)
  a_local_is_a_value(function, rest, end, 2 + Int(rest[2] == '*'), left_end)
  a_local_is_a_value(function, rest, end, left_end + 3 + Int(rest[left_end + 3] == '*'), end)
  a_move_is_a_statement(line, function.size + 2, function.size + left_end)
  a_statement_is_a_fact(line, function.size)
}

proof fn a_local_line_is_accepted(text: [u8], at: Int, function: [u8], rest: [u8], newline: Int) {
  require grammar.is_name(function),
    any left_end in 0..64 { is_local_move(rest, left_end, newline) }
  require appears_at(text, function, at), appears_at(text, rest, at + function.size)
  require rest.get(newline) == '\n', every k in 0..newline { rest[k] != '\n' }
  claim is_accepted(text, at, function.size + newline + 1)

  line = function + rest[..newline]
  prove every left_end in 0..64 {
    if is_local_move(rest, left_end, newline) { is_bare_fact(line) }
  } by {
    a_local_move_is_a_fact(function, rest, left_end, newline)
  }

  a_whole_fact_is_accepted(text, at, line, line.size)
}

proof fn a_whole_fact_is_accepted(text: [u8], at: Int, line: [u8], newline: Int) {
  require 0 <= at, 0 <= newline < text.size - at, text[at + newline] == '\n'
  require every k in 0..newline { text[at + k] != '\n' }
  require newline == line.size or (newline == line.size + 1 and text[at + line.size] == '\r')
  require line == text[at..at + line.size], is_bare_fact(line)
  claim is_accepted(text, at, newline + 1)

  whole = text[at..at + newline]
  prove whole.cut('#').0 == whole
}
