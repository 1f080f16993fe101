// Finds the mistake to report in a facts file. This is slow, so it only runs once a survey has seen
// something suspicious.
import ./scanning { Line, LoadError, Passage, Scanner }

// Of several mistakes of one kind, the one with the lowest `order` is reported.
type Mistake { order: (Text, Text), error: LoadError }

// Fails if the file has a mistake. A line that can't be read comes first, then one in an undeclared
// function, then declarations that disagree, and last a use of an undeclared function.
pub fn check(pieces: [Str]) {
  var declared = Map<Text, List<Text>>(), found: Mistake? = none
  each_line(pieces, (line, line_number) => {
    if line.kind is not :declare { return }
    var parameters = List<Text>(), rest = line.arguments
    while scanning.next_argument(edit rest) is some(name) { parameters.push(name) }
    if declared.get_or_insert(line.function, parameters) != parameters {
      message = "{line.function} is declared again with other parameters"
      note(edit found, (line.function, ""), LoadError { line_number, message })
    }
  })

  has_disagreement = found is not none
  each_line(pieces, (line, line_number) => {
    if not declared.has(line.function) { fail undeclared(line.function, line_number) }
    if line.kind is :address | :call and not has_disagreement and not declared.has(line.right) {
      note(edit found, (line.function, line.text), undeclared(line.right, line_number))
    }
  })

  if found is some(mistake) { fail mistake.error }
}

fn note(edit found: Mistake?, take order: (Text, Text), take error: LoadError) {
  if found is some(earlier) and earlier.order <= order { return }
  found = Mistake { order, error }
}

fn undeclared(function: Str, line_number: Int) -> LoadError {
  LoadError { line_number, message: "no fn line declares {function}" }
}

fn each_line(pieces: [Str], visit: fn(Line, Int) fails LoadError) {
  var first_line = 1
  for text in pieces {
    var scanner = Scanner.new(Passage { text, size: text.size, first_line })
    while scanner.next() is some(line) { visit(line, scanner.number) }
    first_line = scanner.number + 1
  }
}
