// The command: reads a facts file, solves it, and prints the answer to one question.
import cli
import cores
import io
import parallel
import system
import ./analysis
import ./excerpt { Excerpt }
import ./listing { Listing }
import ./loading
import ./program { Subject }
import ./reading
import ./report
import ./skipping { Skips }
import ./survey { Survey }

// The runtime starts at most 256 threads.
type ThreadCount = Int where 1 <= it <= 256

type Prefix = Text where not it.is_empty(), "can't be empty"

// Works out what each reference in a program may point to, and who can change an object.
data Options {
  threads: ThreadCount?,  // the most threads to use (default: one for each core)
  skip: List<Prefix>,     // for writers, skip the functions whose names begin with this
  command: Command,
} where skip.is_empty() or command is :writers(_, _), "--skip is only for writers"

type Command =
  | writers(facts: cli.FileOrDash, object: Text)  // list who may change it or OBJECT.FIELD, and why
  | points_to(facts: cli.FileOrDash)  // list what each reference may point to
  | calls(facts: cli.FileOrDash)  // list the functions that each indirect call may reach

Options is cli.Cli {
  threads as "-j --threads", skip as "--skip PREFIX", command as "COMMAND"
}

type Failure = bad_facts(Text) | read_failed(Text)

fn read_facts(file: cli.FileOrDash) -> List<Text> {
  reading.read_pieces(file.path()) catch e { fail Failure.read_failed("{e}") }
}

fn survey_of(pieces: [Text]) -> Survey uses nothing {
  Survey.new(pieces.map(piece => piece[..])) catch e {
    fail Failure.bad_facts("line {e.line_number}: {e.message}")
  }
}

// Checks the whole file, and keeps only the part that allocates the object. Also returns the
// prefixes that no function in the file begins with.
fn part_with(pieces: [Text], object: Str, field: Str?, prefixes: [Text]) -> (Excerpt, List<Text>)
    uses nothing {
  survey = survey_of(pieces)
  if field is some(name) and not survey.has_field(name) {
    fail Failure.bad_facts("{object}.{name}: no fact loads or stores a field named \"{name}\"")
  }

  (Excerpt.new(survey.part_with(object)), prefixes.filter(prefix => not survey.has_prefix(prefix)))
}

fn refuse_typos(prefixes: [Text]) {
  if prefixes.is_empty() { return }
  var quoted = prefixes.sorted().map(prefix => "\"{prefix}\"")
  quoted.dedup()
  fail Failure.bad_facts("--skip: no function's name begins with {quoted.join(" or ")}")
}

fn listings_of(pieces: [Text], wants_calls: Bool) -> List<Listing> uses nothing {
  parallel.map(survey_of(pieces).all_parts(), sections => {
    program = loading.program_of(sections)
    if wants_calls {
      listing.of_calls(program, analysis.of(program))
    } else {
      listing.of_references(program, analysis.of(program, detail: :fields))
    }
  })
}

// The steps between reading and printing say `uses nothing`. Such code can't tell how many threads
// there are or which ran first, so its result depends on the facts alone.
fn run(options: Options) {
  if options.threads is some(count) { cores.at_most(count) }
  cores.use_huge_pages()

  match options.command {
    :writers(facts, asked) => {
      (name, field_name) = asked.cut('.')
      (part, typos) = part_with(read_facts(facts), name, field_name, options.skip)
      var program = loading.program_of(part.sections())
      object = program.find_object(name) else fail Failure.bad_facts("no fact allocates {name}")
      refuse_typos(typos)
      subject = Subject { object, field: program.number_field(field_name else "") }
      report.writers_of(program, analysis.of(program), subject, Skips.new(program, options.skip))
    }
    :points_to(facts) | :calls(facts) => {
      pieces = read_facts(facts)
      listing.print(listings_of(pieces, wants_calls: options.command is :calls(_)))
    }
  }
}

// Prints the message on standard error, with any control characters escaped, and returns the code.
fn report_error(exit_code: u8, message: Str) -> u8 {
  io.report(exit_code, "whocan: {system.unquoted_line(message)}")
}

fn main() -> u8 {
  options = cli.read<Options>("whocan") catch e { return cli.report(e) }
  run(options) catch failure {
    return match failure {
      Failure(:bad_facts(message)) => report_error(1, message)
      Failure(:read_failed(message)) => report_error(2, message)
      io.Error { reason: :closed, .. } => 141  // as if by SIGPIPE
      io.Error(e) => report_error(3, "the output is incomplete: {e.text()}")
    }
  }

  0
}
