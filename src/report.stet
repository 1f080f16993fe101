// Puts the answer to `writers` together, and prints it.
import io
import ./analysis { Analysis }
import ./blocks { Phrasebook, may_be_shown }
import ./groups { divide, explainers_for }
import ./output
import ./program { Program, Subject }
import ./skipping { Skips }
import ./writers { Writer }

const steps_in_batch = 10_000

// Prints each function that may change the subject, with a chain for one of its stores. One that's
// skipped is only named.
pub fn writers_of(program: Program, take solved: Analysis, subject: Subject, skips: Skips) {
  proved require solved.is_exact(program)

  found = writers.find(program, solved, subject)
  io.write_stdout(blocks.first_line(program, subject, found.size))

  evidence = solved.into_evidence()
  var (shown, skipped) = skips.set_apart(found)
  spec unmarked = shown
  bypass = skips.bypass(program, subject, edit shown)

  // Reordering a writer's stores, or marking it, leaves it fit to be shown.
  prove every at, writer in shown {
    may_be_shown(program, skips, subject, unmarked[at])
      and may_be_shown(program, skips, subject, writer)
  }

  groups = divide(shown)
  explainers = explainers_for(program, evidence, bypass, subject, groups)
  books = Phrasebook.for_each(program, explainers)
  batches = batches_for(program, books, groups)
  output.print_in_order(batches.size, number => {
    Batch { group, first, end } = batches[number]
    books[group].text_for(program, skips, groups[group][first..end])
  })

  if not skipped.is_empty() { io.write_stdout(blocks.skipped_line(program, skipped)) }
}

// A range of one group's writers, whose text is in memory at once.
type Batch { group: Int, first: Int, end: Int }

// Chains that share steps each print them, so the whole text can be far larger than the program.
fn batches_for(program: Program, books: [Phrasebook], groups: [[Writer]]) -> List<Batch>
    uses nothing {
  var batches = List<Batch>()
  for group, members in groups {
    sizes = books[group].explainer.most_steps(program, members.map(writer => writer.stores[0]))
    for (first, end) in output.batches(sizes, steps_in_batch) {
      batches.push(Batch { group, first, end })
    }
  }

  batches
}
