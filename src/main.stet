// The command: reads a facts file, solves it, and prints the answer to one question.
import cli
import cores
import io
import parallel
import system
import ./listing
import ./loading
import ./reading
import ./report
import ./solver
import ./survey { Survey }

// The runtime starts at most 256 threads.
type ThreadCount = Int where 1 <= it <= 256

// Works out what each reference in a program may point to, and who can change an object.
data Options {
  threads: ThreadCount?,  // the most threads to use (default: one for each core)
  command: Command,
}

type Command =
  | writers(facts: cli.FileOrDash, object: Text)  // list the functions that may change it, and why
  | points_to(facts: cli.FileOrDash)  // list what each reference may point to
  | calls(facts: cli.FileOrDash)  // list the functions that each indirect call may reach

Options is cli.Cli { threads as "-j --threads", command as "COMMAND" }

type Failure = bad_facts(Text) | read_failed(Text)

fn Command.facts(self) -> cli.FileOrDash {
  match self {
    :writers(facts, _) | :points_to(facts) | :calls(facts) => facts
  }
}

fn read_facts(file: cli.FileOrDash) -> List<Text> {
  reading.read_pieces(file.path()) catch failure {
    match failure {
      io.Error(e) => fail Failure.read_failed("{e}")
      reading.NotText(_) => fail Failure.bad_facts("the facts aren't UTF-8")
    }
  }
}

fn run(options: Options) {
  if options.threads is some(count) { cores.at_most(count) }
  cores.use_huge_pages()

  pieces = read_facts(options.command.facts())
  survey = Survey.new(pieces.map(piece => piece[..])) catch e {
    fail Failure.bad_facts("line {e.line_number}: {e.message}")
  }

  match options.command {
    :writers(_, name) => {
      program = loading.program_of(survey.part_with(name))
      object = program.find_object(name) else fail Failure.bad_facts("no fact allocates {name}")
      report.writers_of(program, solver.solve(program), object)
    }
    :points_to(_) => listing.print(parallel.map(survey.all_parts(), sections => {
      program = loading.program_of(sections)
      listing.of_references(program, solver.solve(program))
    }))
    :calls(_) => listing.print(parallel.map(survey.all_parts(), sections => {
      program = loading.program_of(sections)
      listing.of_calls(program, solver.solve(program))
    }))
  }
}

// Prints the message on standard error, with any control characters escaped, and returns the code.
fn report_error(exit_code: u8, message: Str) -> u8 {
  io.report(exit_code, "whocan: {system.unquoted_line(message)}")
}

fn main() -> u8 {
  options = cli.read<Options>("whocan") catch e { return cli.report(e) }
  run(options) catch failure {
    return match failure {
      Failure(:bad_facts(message)) => report_error(1, message)
      Failure(:read_failed(message)) => report_error(2, message)
      io.Error { reason: :closed, .. } => 141  // as if by SIGPIPE
      io.Error(e) => report_error(3, "the output is incomplete: {e.text()}")
    }
  }

  0
}
