// Reads one line of a facts file. Names stay as text here, and loading.stet numbers them.
import ./grammar

// The variable that holds what a function returns. It's a keyword, so no other can have its name.
pub const result_name = "return"

pub const blank = ascii_set(" \t")

pub const word_bytes =
  ascii_set_where(c => c is 'a'..='z' | 'A'..='Z' | '0'..='9' | '_' | '$' | '@')

// `field` is empty in a load or a store by `*`.
pub type Statement =
  | declare(parameters: List<Str>)                              // fn f(a, b)
  | allocate(to: Str, object: Str)                              // f: to = new object
  | address(to: Str, function: Str)                             // f: to = &function
  | assign(to: Str, from: Str)                                  // f: to = from
  | load(to: Str, pointer: Str, field: Str)                     // f: to = pointer->field
  | store(pointer: Str, from: Str, field: Str)                  // f: pointer->field = from
  | call(to: Str?, function: Str, arguments: List<Str>)         // f: to = function(a, b)
  | call_through(to: Str?, pointer: Str, arguments: List<Str>)  // f: to = (*pointer)(a, b)

pub data SyntaxError { expected: Text, column: Int }

// Returns the line without its comment and the spaces at its end.
pub fn without_comment(line: Str) -> Str { line.cut('#').0.trim_end() }

// Finds a CR in the middle of a comment, where it would hide the facts that follow it.
pub fn lone_cr_column(line: Str) -> Int? {
  claim (result is not none)
    == (line.bytes.cut('#').1 is some(words) and grammar.hides_a_line(words))

  (code, some(comment)) = line.cut('#') else return none
  at = try comment.trim_end().find('\r')
  code.char_count() + comment[..at].char_count() + 2
}

pub fn is_global(variable: Str) -> Bool { variable.starts_with("@") }

// Returns the function that a line is about, and what the line says of it.
pub fn parse(line: Str) -> (Str, Statement) {
  claim succeeds == grammar.is_fact(line)
  claim if succeeds { grammar.is_name(result.0) }

  var reader = Reader { line, at: line.skip(0, blank) }
  is_declaration = reader.accept_keyword("fn")
  function = reader.name()
  if not is_declaration { reader.demand(':') }
  statement = if is_declaration { reader.declaration() } else { reader.statement() }
  if reader.at < line.size { fail reader.error("the end of the line") }
  (function, statement)
}

// `at` is always at the start of a token, or at the end of the line.
type Reader { line: Str, at: Int }

fn Reader.declaration(edit self) -> Statement { :declare(@list(allows_numbers: false)) }

fn Reader.statement(edit self) -> Statement {
  claim grammar.statement(@line, old @at) == if succeeds { @at } else { none }

  if @accept('*') {
    pointer = @name()
    @demand('=')
    return :store(pointer, @value(), "")
  }

  if @is_at('(') { return @indirect_call(none) }
  if @accept_keyword(result_name) { return :assign(result_name, @value()) }

  first = @name()
  if @is_at('(') { return :call(none, first, @list(allows_numbers: true)) }
  if @is_at_arrow() {
    field = @field()
    @demand('=')
    return :store(first, @value(), field)
  }

  @demand('=')
  @assignment(first)
}

// Reads what follows `to =`.
fn Reader.assignment(edit self, to: Str) -> Statement {
  claim grammar.assignment(@line, old @at) == if succeeds { @at } else { none }

  if @accept('*') { return :load(to, @name(), "") }
  if @accept('&') { return :address(to, @name()) }
  if @is_at('(') { return @indirect_call(to) }
  if @accept_keyword("new") { return :allocate(to, @name()) }

  from = @value()
  if @is_at_arrow() and not from[0].is_digit() { return :load(to, from, @field()) }
  if @is_at('(') { :call(to, from, @list(allows_numbers: true)) } else { :assign(to, from) }
}

// Reads an arrow and the field's name, which may be a keyword.
fn Reader.field(edit self) -> Str {
  require @is_at_arrow()
  claim grammar.field(@line, old @at) == if succeeds { @at } else { none }

  @advance(2)
  word = word_at(@line, @at)
  if word.is_empty() or word[0].is_digit() { fail @error("a name") }
  @advance(word.size)
  word
}

fn Reader.indirect_call(edit self, to: Str?) -> Statement {
  claim grammar.indirect_call(@line, old @at) == if succeeds { @at } else { none }

  @demand('(')
  @demand('*')
  pointer = @name()
  @demand(')')
  :call_through(to, pointer, @list(allows_numbers: true))
}

fn Reader.list(edit self, allows_numbers: Bool) -> List<Str> {
  claim grammar.list(@line, old @at, allows_numbers) == if succeeds { @at } else { none }

  var items = List<Str>()
  @demand('(')
  if @accept(')') { return items }
  loop {
    invariant grammar.items(@line, @at, allows_numbers)
      == grammar.list(@line, old @at, allows_numbers)

    items.push(if allows_numbers { @value() } else { @name() })
    if @accept(')') { return items }
    if not @accept(',') { fail @error("',' or ')'") }
  }
}

fn Reader.name(edit self) -> Str {
  claim grammar.name(@line, old @at) == if succeeds { @at } else { none }
  claim if succeeds { grammar.is_name(result) }

  if @line.get(@at) is some(byte) and byte.is_digit() { fail @error("a name") }
  @value()
}

// Reads a name or a number. Nothing can be assigned to a number, so later stages can treat it as a
// variable that points nowhere.
fn Reader.value(edit self) -> Str {
  claim grammar.value(@line, old @at) == if succeeds { @at } else { none }
  claim if succeeds { result.bytes == grammar.word(@line, old @at) }

  word = word_at(@line, @at)
  if word is "" | "fn" | "new" | "return" { fail @error("a name") }
  @advance(word.size)
  word
}

fn Reader.accept_keyword(edit self, keyword: Str) -> Bool {
  require keyword.size > 0
  claim grammar.keyword(@line, old @at, keyword) == if result { @at } else { none }
  claim result or @at == old @at

  if word_at(@line, @at) != keyword { return false }
  @advance(keyword.size)
  true
}

fn Reader.demand(edit self, symbol: u8) {
  claim grammar.symbol(@line, old @at, symbol) == if succeeds { @at } else { none }

  if not @accept(symbol) { fail @error("'{Char(symbol)}'") }
}

fn Reader.accept(edit self, symbol: u8) -> Bool {
  if not @is_at(symbol) { return false }
  @advance(1)
  true
}

fn Reader.is_at(self, symbol: u8) -> Bool { @line.get(@at) == symbol }

fn Reader.is_at_arrow(self) -> Bool { @is_at('-') and @line.get(@at + 1) == '>' }

fn Reader.advance(edit self, size: Int) { @at = @line.skip(@at + size, blank) }

fn Reader.error(self, expected: Str) -> SyntaxError {
  SyntaxError { expected, column: @line[..@at].char_count() + 1 }
}

fn word_at(line: Str, start: Int) -> Str { line[start..line.skip(start, word_bytes)] }
