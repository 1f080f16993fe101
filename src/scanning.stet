// Reads lines of facts quickly. A short line with the usual spacing and no field is taken apart
// here, with few branches. Any other goes to syntax.stet, which words the mistakes.
part proofs/scanning

import masks
import ./grammar
import ./syntax { Statement }

pub data LoadError { line_number: Int, message: Text }

pub type Kind =
  | assign        // function: left = right, or function: return right
  | load          // function: left = *right, or function: left = right->field
  | store         // function: *left = right, or function: left->field = right
  | declare       // fn function(arguments)
  | allocate      // function: left = new right
  | address       // function: left = &right
  | call          // function: left = right(arguments)
  | call_through  // function: left = (*right)(arguments)

// A part that the line doesn't have is empty.
pub data Line {
  text: Str,
  kind: Kind,
  function: Str,
  left: Str = "",
  right: Str = "",
  field: Str = "",
  arguments: Str = "",
}

// Whole lines, which fill the first `size` bytes of `text`. What follows them is only there so that
// they can be read a window at a time.
pub data Passage { text: Str, size: Int, first_line: Int }

// Returns the lines that aren't blank, one at a time. `number` and `start` say where the latest
// was.
pub type Scanner {
  pub readonly passage: Passage,
  pub readonly number: Int,
  pub readonly start: Int = 0,
  end: Int = 0,
}
  // It never gets past a line that the grammar refuses.
  claim grammar.accepts_up_to(@passage.text, @end)

pub fn Scanner.new(passage: Passage) -> Scanner {
  Scanner { passage, number: passage.first_line - 1 }
}

pub inline fn Scanner.next(edit self) -> Line? {
  claim if succeeds and result is some(line) { grammar.is_name(line.function) }
  claim if succeeds and result is none { grammar.accepts_up_to(@passage.text, @passage.size) }
  claim if fails { not grammar.accepts(line_at(@passage.text, @start)) }

  text = @passage.text
  while @end < @passage.size {
    @start = @end
    @number += 1
    (line, size) = usual_line(text, @start) else any_line(text, @start, @number)
    @end += size
    if not line.text.is_empty() { return line }
  }

  none
}

// Passes over any lines from here that are copies, loads or stores between locals of a function.
// It may stop early, but it never passes over any other line.
pub inline fn Scanner.skip_local_lines(edit self, function: Str) {
  proved require grammar.is_name(function)

  bytes = @passage.text.bytes
  while @end < @passage.size and @end + function.size <= bytes.size - window_size {
    rest = bytes[@end + function.size..][..window_size]
    newline = masks.bitmask_x32(k => rest[k] == '\n').trailing_zeros()
    if not (is_local_statement(rest, newline) & bytes[@end..].starts_with(function)) { return }
    proof a_local_line_is_accepted(bytes, @end, function, rest, newline)
    @end += function.size + newline + 1
    @number += 1
  }
}

const local_bytes = ascii_set_where(c => syntax.word_bytes.has(c) and c != '@')

// `bytes` starts after a function's name. Only 32 are searched, so a longer line is turned down.
inline fn is_local_statement(bytes: [u8], newline: Int) -> Bool {
  proved require bytes.size == window_size, newline <= 32
  claim if result {
    newline < 32 and any left_end in 0..64 { is_local_move(bytes, left_end, newline) }
  }

  breaks = u64(masks.bitmask_x32(k => not local_bytes.has(bytes[k]))) | (1 << 63)
  window = Window { text: "", bytes, breaks }
  prove has_bit(breaks, 63),
    every at in 0..32 { has_bit(breaks, at) == not local_bytes.has(bytes[at]) }
  is_store = bytes[2] == '*'
  left = 2 + Int(is_store)
  left_end = window.word_end(left)
  is_load = bytes[left_end + 3] == '*'
  right = left_end + 3 + Int(is_load)
  right_end = window.word_end(right)
  is_wrong_load = is_load & (is_store | bytes[right].is_digit())
  is_right = window.has(0, ": ")
    & window.is_name(left, left_end)
    & window.has(left_end, " = ")
    & window.is_value(right, right_end)
    & (right_end == newline)
    & (not is_wrong_load)

  is_right
}

// Removes and returns the first name or number in a line's `arguments`.
pub inline fn next_argument(edit arguments: Str) -> Str? {
  start = arguments.skip(0, separators)
  end = arguments.skip(start, syntax.word_bytes)
  argument = arguments[start..end]
  arguments = arguments[end..]
  if start < end { argument } else { none }
}

const separators = ascii_set(", \t")

// Returns the line that starts at `at`, and its size with its ending.
fn any_line(text: Str, at: Int, line_number: Int) -> (Line, Int) {
  claim succeeds == grammar.accepts(line_at(text, at))
  claim if succeeds { is_reading(text, at, result.0, result.1) }

  whole = text[at..].cut('\n').0
  if syntax.lone_cr_column(whole) is some(column) {
    fail LoadError { line_number, message: "expected LF after the CR at column {column}" }
  }

  code = syntax.without_comment(whole)
  if code.is_empty() {
    return (Line { text: "", kind: :declare, function: "" }, whole.size + 1)
  }

  (function, statement) = syntax.parse(code) catch e {
    fail LoadError { line_number, message: "expected {e.expected} at column {e.column}" }
  }

  (kind, left, right): (Kind, Str, Str) = match statement {
    :declare(_) => (:declare, "", "")
    :allocate(to, object) => (:allocate, to, object)
    :address(to, name) => (:address, to, name)
    :assign(to, from) => (:assign, to, from)
    :load(to, pointer, _) => (:load, to, pointer)
    :store(pointer, from, _) => (:store, pointer, from)
    :call(to, name, _) => (:call, to else "", name)
    :call_through(to, pointer, _) => (:call_through, to else "", pointer)
  }

  field: Str = if statement is :load(_, _, name) | :store(_, _, name) { name } else { "" }
  arguments = (code.cut_last('(').1 else "").trim_suffix(")")
  (Line { text: code.trim_start(), kind, function, left, right, field, arguments }, whole.size + 1)
}

// A line's first 64 bytes are searched at once. The rest of the window lets any offset that's
// worked out from them be read.
const window_size = 128

// `breaks` has a bit for each byte that can't be part of a word.
type Window { text: Str, bytes: [u8], breaks: u64 }

// Does what any_line does, or returns none if the line is unusual or wrong.
inline fn usual_line(text: Str, at: Int) -> (Line, Int)? {
  claim if result is some((line, size)) { is_reading(text, at, line, size) }

  if at > text.size - window_size { return none }
  bytes = text.bytes[at..at + window_size]
  newline = masks.bitmask_x64(k => bytes[k] == '\n').trailing_zeros()
  if not 0 < newline < 63 { return none }

  size = newline - Int(bytes[newline - 1] == '\r')
  breaks = masks.bitmask_x64(k => not syntax.word_bytes.has(bytes[k])) | (1 << 63)
  window = Window { text: text[at..], bytes, breaks }
  line = try window.line(size)
  proof a_whole_fact_is_accepted(text, at, window.bytes[..size], newline)
  (line, newline + 1)
}

inline fn Window.line(self, size: Int) -> Line? {
  proved require @shows(size)
  claim if result is some(line) {
    is_bare_fact(@bytes[..size]) and grammar.is_name(line.function)
  }

  function_end = @word_end(0)
  if not (@has(function_end, ": ") & @is_name(0, function_end)) { return @declaration(size) }

  proof @a_word_is_a_token(size, 0, function_end)
  line = Line { text: @text[..size], kind: :assign, function: @text[..function_end] }
  whole = try @statement(line, function_end + 2)
  proof a_statement_is_a_fact(@bytes[..size], function_end)
  whole
}

// Most lines are copies, loads and stores, in no order that a processor could predict. So one test
// passes all three.
inline fn Window.statement(self, line: Line, at: Int) -> Line? {
  spec size = line.text.size
  proved require @shows(size), 0 <= at <= size
  claim if result is some(whole) {
    @is_end(size, grammar.statement(@bytes[..size], at))
      and @is_token(at)
      and whole.function == line.function
  }

  end = line.text.size
  is_store = @has(at, "*")
  left = at + Int(is_store)
  left_end = @word_end(left)
  is_load = @has(left_end + 3, "*")
  right = left_end + 3 + Int(is_load)
  has_left = @has(left_end, " = ") & @is_name(left, left_end)
  right_end = @word_end(right)
  has_right = (right_end == end) & @is_value(right, right_end)
  is_wrong_load = is_load & (is_store | @bytes[right].is_digit())
  proof if has_left { @a_word_is_a_token(size, left, left_end) }
  if has_left & has_right & (not is_wrong_load) {
    proof {
      @a_word_is_a_token(size, right, end)
      a_move_is_a_statement(@bytes[..size], at, left_end)
    }

    kind = Kind.all[Int(is_load) + 2 * Int(is_store)]
    return Line { ..line, kind, left: @text[left..left_end], right: @text[right..end] }
  }

  if is_store { return none }
  if has_left {
    return @assignment(Line { ..line, left: @text[left..left_end] }, left_end + 3)
  }

  if not @has(left, "return ") { return @call(line, left) }
  if @word_end(left + 7) != end or not @is_value(left + 7, end) { return none }
  proof {
    @a_keyword_is_a_token(size, left, "return")
    @a_word_is_a_token(size, left + 7, end)
  }

  Line { ..line, left: syntax.result_name, right: @text[left + 7..end] }
}

inline fn Window.declaration(self, size: Int) -> Line? {
  proved require @shows(size)
  claim if result is some(line) {
    is_bare_fact(@bytes[..size]) and grammar.is_name(line.function)
  }

  end = @word_end(3)
  if not (@has(0, "fn ") and @is_name(3, end)) { return none }
  proof {
    @a_keyword_is_a_token(size, 0, "fn")
    @a_word_is_a_token(size, 3, end)
  }

  arguments = try @list(end, size, allows_numbers: false)
  Line { text: @text[..size], kind: :declare, function: @text[3..end], arguments }
}

// Reads what follows `left = `, if that isn't a copy or a load.
inline fn Window.assignment(self, line: Line, at: Int) -> Line? {
  spec size = line.text.size
  proved require @shows(size), 0 <= at <= size
  claim if result is some(whole) {
    @is_end(size, grammar.assignment(@bytes[..size], at))
      and @is_token(at)
      and whole.function == line.function
  }

  is_allocation = @has(at, "new ")
  if not (is_allocation or @has(at, "&")) { return @call(line, at) }

  start = at + if is_allocation { 4 } else { 1 }
  end = @word_end(start)
  if end != line.text.size or not @is_name(start, end) { return none }
  proof {
    if is_allocation { @a_keyword_is_a_token(size, at, "new") }
    @a_word_is_a_token(size, start, end)
  }

  Line { ..line, kind: if is_allocation { :allocate } else { :address }, right: @text[start..end] }
}

inline fn Window.call(self, line: Line, at: Int) -> Line? {
  spec size = line.text.size
  proved require @shows(size), 0 <= at <= size
  claim if result is some(whole) {
    @is_end(size, grammar.assignment(@bytes[..size], at))
      and @is_end(size, grammar.statement(@bytes[..size], at))
      and @is_token(at)
      and whole.function == line.function
  }

  is_indirect = @has(at, "(*")
  start = at + 2 * Int(is_indirect)
  end = @word_end(start)
  if not @is_name(start, end) or (is_indirect and not @has(end, ")")) { return none }

  arguments = try @list(end + Int(is_indirect), line.text.size, allows_numbers: true)
  proof a_call_is_a_statement(@bytes[..size], at, start, end, end + Int(is_indirect))
  kind: Kind = if is_indirect { :call_through } else { :call }
  Line { ..line, kind, right: @text[start..end], arguments }
}

// Returns what's between the parentheses of a list that runs from `at` to the end of the line.
inline fn Window.list(self, at: Int, size: Int, allows_numbers: Bool) -> Str? {
  proved require @shows(size), 0 <= at <= size
  claim if result is not none {
    @bytes[at] == '(' and @is_end(size, grammar.list(@bytes[..size], at, allows_numbers))
  }

  if not (@has(at, "(") and @has(size - 1, ")")) { return none }
  if at + 2 == size { return "" }

  var start = at + 1
  loop {
    invariant if @is_token(start) and grammar.items(@bytes[..size], start, allows_numbers) == size {
      grammar.list(@bytes[..size], at, allows_numbers) == size
    }

    end = @word_end(start)
    if not if allows_numbers { @is_value(start, end) } else { @is_name(start, end) } { return none }
    proof @a_word_is_a_token(size, start, end)
    if end == size - 1 { return @text[at + 1..end] }
    if not @has(end, ", ") { return none }
    start = end + 2
  }
}

// A word is taken to end by offset 63, which is past the end of the line.
inline fn Window.word_end(self, start: Int) -> Int {
  claim result >= start
  claim if 0 <= start <= 63 and has_bit(@breaks, 63) {
    start <= result <= 63
      and has_bit(@breaks, result)
      and every at in start..result { not has_bit(@breaks, at) }
  }

  start + (@breaks >> min(start, 63)).trailing_zeros()
}

inline fn Window.has(self, at: Int, expected: Str) -> Bool {
  require expected.size < 8
  claim result == appears_at(@bytes, expected, at)

  @first_bytes(at, expected.size) == expected.bytes.load_le64_padded()
}

inline fn Window.is_name(self, start: Int, end: Int) -> Bool {
  @is_value(start, end) & (not @bytes[start].is_digit())
}

inline fn Window.is_value(self, start: Int, end: Int) -> Bool {
  claim if result {
    start < end and (end > @bytes.size or not grammar.is_keyword(@bytes[start..end]))
  }

  word = @first_bytes(start, min(end - start, 7))
  (word != 0) & (word != fn_word) & (word != new_word) & (word != return_word)
}

const fn_word = "fn".bytes.load_le64_padded()
const new_word = "new".bytes.load_le64_padded()
const return_word = "return".bytes.load_le64_padded()

inline fn Window.first_bytes(self, at: Int, count: Int) -> u64 {
  claim 0 <= at <= @bytes.size - 8 and 0 <= count < 8
  claim every k in 0..8 {
    u8.wrap(result >> (8 * k)) == if k < count { @bytes[at + k] } else { 0 }
  }

  @bytes.load_le64(at) & ((u64(1) << (8 * count)) - 1)
}
