// Reads lines of facts quickly. A short line with the usual spacing is taken apart here, with few
// branches. Any other goes to syntax.stet, which defines the grammar and words the mistakes.
import masks
import ./syntax { Statement }

pub data LoadError { line_number: Int, message: Text }

pub type Kind =
  | assign        // function: left = right, or function: return right
  | load          // function: left = *right
  | store         // function: *left = right
  | declare       // fn function(arguments)
  | allocate      // function: left = new right
  | address       // function: left = &right
  | call          // function: left = right(arguments)
  | call_through  // function: left = (*right)(arguments)

// A part that the line doesn't have is empty.
pub data Line {
  text: Str,
  kind: Kind,
  function: Str,
  left: Str = "",
  right: Str = "",
  arguments: Str = "",
}

// Whole lines, which fill the first `size` bytes of `text`. What follows them is only there so that
// they can be read a window at a time.
pub data Passage { text: Str, size: Int, first_line: Int }

// Returns the lines that aren't blank, one at a time. `number` and `start` say where the latest
// was.
pub type Scanner {
  passage: Passage,
  pub readonly number: Int,
  pub readonly start: Int = 0,
  end: Int = 0,
}

pub fn Scanner.new(passage: Passage) -> Scanner {
  Scanner { passage, number: passage.first_line - 1 }
}

pub inline fn Scanner.next(edit self) -> Line? {
  text = @passage.text
  while @end < @passage.size {
    @start = @end
    @number += 1
    (line, size) = usual_line(text, @start) else any_line(text, @start, @number)
    @end += size
    if not line.text.is_empty() { return line }
  }

  none
}

// Passes over any lines from here that are copies, loads or stores between locals of a function.
// It may stop early, but it never passes over any other line.
pub inline fn Scanner.skip_local_lines(edit self, function: Str) {
  bytes = @passage.text.bytes
  while @end < @passage.size and @end + function.size <= bytes.size - window_size {
    rest = bytes[@end + function.size..][..window_size]
    newline = masks.bitmask_x32(k => rest[k] == '\n').trailing_zeros()
    if not (is_local_statement(rest, newline) & bytes[@end..].starts_with(function)) { return }
    @end += function.size + newline + 1
    @number += 1
  }
}

const local_bytes = ascii_set_where(c => syntax.word_bytes.has(c) and c != '@')

// `bytes` starts after a function's name. Only 32 are searched, so a longer line is turned down.
inline fn is_local_statement(bytes: [u8], newline: Int) -> Bool {
  breaks = u64(masks.bitmask_x32(k => not local_bytes.has(bytes[k]))) | (1 << 63)
  window = Window { text: "", bytes, breaks }
  is_store = bytes[2] == '*'
  left = 2 + Int(is_store)
  left_end = window.word_end(left)
  is_load = bytes[left_end + 3] == '*'
  right = left_end + 3 + Int(is_load)
  right_end = window.word_end(right)
  is_wrong_load = is_load & (is_store | bytes[right].is_digit())
  window.has(0, ": ")
    & window.is_name(left, left_end)
    & window.has(left_end, " = ")
    & window.is_value(right, right_end)
    & (right_end == newline)
    & (not is_wrong_load)
}

// Removes and returns the first name or number in a line's `arguments`.
pub inline fn next_argument(edit arguments: Str) -> Str? {
  start = arguments.skip(0, separators)
  end = arguments.skip(start, syntax.word_bytes)
  argument = arguments[start..end]
  arguments = arguments[end..]
  if start < end { argument } else { none }
}

const separators = ascii_set(", \t")

// Returns the line that starts at `at`, and its size with its ending.
fn any_line(text: Str, at: Int, line_number: Int) -> (Line, Int) {
  whole = text[at..].cut('\n').0
  code = syntax.without_comment(whole)
  if code.is_empty() {
    return (Line { text: "", kind: :declare, function: "" }, whole.size + 1)
  }

  (function, statement) = syntax.parse(code) catch e {
    fail LoadError { line_number, message: "expected {e.expected} at column {e.column}" }
  }

  (kind, left, right): (Kind, Str, Str) = match statement {
    :declare(_) => (:declare, "", "")
    :allocate(to, object) => (:allocate, to, object)
    :address(to, name) => (:address, to, name)
    :assign(to, from) => (:assign, to, from)
    :load(to, pointer) => (:load, to, pointer)
    :store(pointer, from) => (:store, pointer, from)
    :call(to, name, _) => (:call, to else "", name)
    :call_through(to, pointer, _) => (:call_through, to else "", pointer)
  }

  arguments = (code.cut_last('(').1 else "").trim_suffix(")")
  (Line { text: code.trim_start(), kind, function, left, right, arguments }, whole.size + 1)
}

// A line's first 64 bytes are searched at once. The rest of the window lets any offset that's
// worked out from them be read.
const window_size = 128

// `breaks` has a bit for each byte that can't be part of a word.
type Window { text: Str, bytes: [u8], breaks: u64 }

// Does what any_line does, or returns none if the line is unusual or wrong.
inline fn usual_line(text: Str, at: Int) -> (Line, Int)? {
  if at > text.size - window_size { return none }
  bytes = text.bytes[at..at + window_size]
  newline = masks.bitmask_x64(k => bytes[k] == '\n').trailing_zeros()
  if not 0 < newline < 63 { return none }

  size = newline - Int(bytes[newline - 1] == '\r')
  breaks = masks.bitmask_x64(k => not syntax.word_bytes.has(bytes[k])) | (1 << 63)
  window = Window { text: text[at..], bytes, breaks }
  (try window.line(size), newline + 1)
}

// Most lines are copies, loads and stores, in no order that a processor could predict. So one test
// passes all three.
inline fn Window.line(self, size: Int) -> Line? {
  function_end = @word_end(0)
  if not (@has(function_end, ": ") & @is_name(0, function_end)) { return @declaration(size) }

  is_store = @has(function_end + 2, "*")
  left = function_end + 2 + Int(is_store)
  left_end = @word_end(left)
  is_load = @has(left_end + 3, "*")
  right = left_end + 3 + Int(is_load)
  has_left = @has(left_end, " = ") & @is_name(left, left_end)
  right_end = @word_end(right)
  has_right = (right_end == size) & @is_value(right, right_end)
  is_wrong_load = is_load & (is_store | @text[right].is_digit())
  line = Line { text: @text[..size], kind: :assign, function: @text[..function_end] }
  if has_left & has_right & (not is_wrong_load) {
    kind = Kind.all[Int(is_load) + 2 * Int(is_store)]
    return Line { ..line, kind, left: @text[left..left_end], right: @text[right..size] }
  }

  if is_store { return none }
  if has_left {
    return @assignment(Line { ..line, left: @text[left..left_end] }, left_end + 3)
  }

  if not @has(left, "return ") { return @call(line, left) }
  if @word_end(left + 7) != size or not @is_value(left + 7, size) { return none }
  Line { ..line, left: syntax.result_name, right: @text[left + 7..size] }
}

inline fn Window.declaration(self, size: Int) -> Line? {
  end = @word_end(3)
  if not (@has(0, "fn ") and @is_name(3, end)) { return none }
  arguments = try @list(end, size, allows_numbers: false)
  Line { text: @text[..size], kind: :declare, function: @text[3..end], arguments }
}

// Reads what follows `left = `, if that isn't a copy or a load.
inline fn Window.assignment(self, line: Line, at: Int) -> Line? {
  is_allocation = @has(at, "new ")
  if not (is_allocation or @has(at, "&")) { return @call(line, at) }

  start = at + if is_allocation { 4 } else { 1 }
  end = @word_end(start)
  if end != line.text.size or not @is_name(start, end) { return none }
  Line { ..line, kind: if is_allocation { :allocate } else { :address }, right: @text[start..end] }
}

inline fn Window.call(self, line: Line, at: Int) -> Line? {
  is_indirect = @has(at, "(*")
  start = at + 2 * Int(is_indirect)
  end = @word_end(start)
  if not @is_name(start, end) or (is_indirect and not @has(end, ")")) { return none }

  arguments = try @list(end + Int(is_indirect), line.text.size, allows_numbers: true)
  kind: Kind = if is_indirect { :call_through } else { :call }
  Line { ..line, kind, right: @text[start..end], arguments }
}

// Returns what's between the parentheses of a list that runs from `at` to the end of the line.
inline fn Window.list(self, at: Int, size: Int, allows_numbers: Bool) -> Str? {
  if not (@has(at, "(") and @has(size - 1, ")")) { return none }
  if at + 2 == size { return "" }

  var start = at + 1
  loop {
    end = @word_end(start)
    if not if allows_numbers { @is_value(start, end) } else { @is_name(start, end) } { return none }
    if end == size - 1 { return @text[at + 1..end] }
    if not @has(end, ", ") { return none }
    start = end + 2
  }
}

// A word is taken to end by offset 63, which is past the end of the line.
inline fn Window.word_end(self, start: Int) -> Int {
  start + (@breaks >> min(start, 63)).trailing_zeros()
}

inline fn Window.has(self, at: Int, expected: Str) -> Bool {
  @first_bytes(at, expected.size) == expected.bytes.load_le64_padded()
}

inline fn Window.is_name(self, start: Int, end: Int) -> Bool {
  @is_value(start, end) & (not @bytes[start].is_digit())
}

inline fn Window.is_value(self, start: Int, end: Int) -> Bool {
  word = @first_bytes(start, min(end - start, 7))
  (word != 0) & (word != fn_word) & (word != new_word) & (word != return_word)
}

const fn_word = "fn".bytes.load_le64_padded()
const new_word = "new".bytes.load_le64_padded()
const return_word = "return".bytes.load_le64_padded()

inline fn Window.first_bytes(self, at: Int, count: Int) -> u64 {
  @bytes.load_le64(at) & ((u64(1) << (8 * count)) - 1)
}
