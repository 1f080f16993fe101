// Words the answer to `writers`, which has a block for each writer. wording.stet says separately
// what a block has to be, and this is proved to give the same bytes.
import ./chain { Chain, Step }
import ./explainer { Explainer, Picker }
import ./program { FactId, FunctionId, Program, Subject }
import ./rows { Rows }
import ./rules { may_change }
import ./skipping { Skips }
import ./wording
import ./writers { Writer }

// Many chains share a step, so each step's words are put together once.
pub type Phrasebook { pub readonly explainer: Explainer, phrases: Rows<u8> }

// Phrase 2n is the conclusion of known step n, and the next is its citation.
spec fn are_worded(program: Program, explainer: Explainer, phrases: Rows<u8>, count: Int) -> Bool {
  count <= explainer.known.size and phrases.all.size == 2 * count and every n in 0..count {
    phrases.all[2 * n] == wording.conclusion(program, explainer.known.value_at(n))
      and phrases.all[2 * n + 1] == wording.citation(program, explainer.known.value_at(n).fact)
  }
}

pub spec fn Phrasebook.is_for(self, program: Program) -> Bool {
  are_worded(program, @explainer, @phrases, @explainer.known.size)
}

pub fn Phrasebook.for_each(program: Program, take explainers: List<Explainer>) -> List<Phrasebook>
    uses nothing {
  claim result.size == old explainers.size and every at, book in result {
    book.is_for(program) and book.explainer.subject == (old explainers)[at].subject
  }

  var books = List<Phrasebook>()
  for explainer in take explainers { books.push(Phrasebook { explainer, phrases: Rows.new() }) }
  books.parallel_each((_, edit book) => book.phrases = phrases_for(program, book.explainer))
  books
}

fn phrases_for(program: Program, explainer: Explainer) -> Rows<u8> {
  claim are_worded(program, explainer, result, explainer.known.size)

  var phrases = Rows<u8>.new(), words = List<u8>()
  for at in 0..explainer.known.size {
    // The phrases keep pace with the known steps.
    invariant are_worded(program, explainer, phrases, at)

    prefetch(program, explainer, at)
    step = explainer.known.value_at(at)
    words.clear()
    add_conclusion(program, step, edit words)
    phrases.push(words)
    words.clear()
    add_citation(program, step.fact, edit words)
    phrases.push(words)
  }

  phrases
}

// Steps cite facts from all over the program. So a later step's fact and name are fetched early,
// and then the text that they refer to.
inline fn prefetch(program: Program, explainer: Explainer, at: Int) {
  if at + 16 >= explainer.known.size { return }
  far = explainer.known.value_at(at + 16)
  program.facts.prefetch(Int(far.fact))
  program.place_names.prefetch(Int(far.conclusion.place))

  near = explainer.known.value_at(at + 8)
  program.facts[near.fact].text.bytes.prefetch(0)
  program.functions.prefetch(Int(program.facts[near.fact].function))
  program.place_names[near.conclusion.place].bytes.prefetch(0)
}

pub fn Phrasebook.text_for(self, program: Program, skips: Skips, batch: [Writer]) -> List<u8> {
  proved require @is_for(program)
  proved require every writer in batch { may_be_shown(program, skips, @explainer.subject, writer) }

  // The text is just each writer in turn, with a chain that passed the checks.
  claim any chains: List<Chain> {
    explain(program, skips, @explainer.subject, chains, batch)
      and result == wording.of_writers(program, chains, batch)
  }

  var out = List<u8>(), picker = Picker.new()
  spec var chains: List<Chain> = []
  for at, writer in batch {
    invariant explain(program, skips, @explainer.subject, chains, batch[..at])
    invariant out == wording.of_writers(program, chains, batch)

    explained = @explainer.explain(program, writer.stores[0], edit picker)
    if not writer.needs_skipped and skips.are_cited_in(program, explained) {
      panic("a chain cites a skipped line that it doesn't need")
    }

    @add_block(program, explained, picker.positions, writer.stores[1..], edit out)
    spec chains = chains + [explained]
  }

  out
}

pub spec fn may_be_shown(program: Program, skips: Skips, subject: Subject, writer: Writer) -> Bool {
  opaque
  writer.owns_its_stores(program)
    and not skips.has(writer.function)
    and skips.is_rightly_marked(program, subject, writer)
    and every store in writer.stores { may_change(program, store, subject) }
}

spec fn explain(
  program: Program,
  skips: Skips,
  subject: Subject,
  chains: [Chain],
  batch: [Writer],
) -> Bool {
  chains.size == batch.size and every at, chain in chains {
    chain.is_valid(program)
      and chain.subject == subject
      and batch[at].stores.first() == chain.store
      and (batch[at].needs_skipped or skips.are_avoided_by(program, chain))
  }
}

fn Phrasebook.add_block(
  self,
  program: Program,
  explained: Chain,
  positions: [u32],
  other_stores: [FactId],
  edit out: List<u8>,
) {
  proved require @is_for(program), @explainer.has_at(positions, explained.steps)
  proved require explained.is_valid(program)
  proved require every store in other_stores { may_change(program, store, explained.subject) }

  // What's printed is the chain that was checked.
  claim out == old out + wording.of_writer(program, explained, other_stores)

  add_heading(program, explained.store, edit out)
  @add_steps(program, explained.steps, positions, edit out)
  add_ending(program, explained, edit out)
  add_other_stores(program, other_stores, edit out)
}

fn add_heading(program: Program, store: FactId, edit out: List<u8>) {
  claim out == old out + wording.heading(program, store)

  out.push('\n')
  out.extend(program.functions[program.facts[store].function].name)
  out.push('\n')
}

fn Phrasebook.add_steps(
  self,
  program: Program,
  steps: [Step],
  positions: [u32],
  edit out: List<u8>,
) {
  proved require @is_for(program), @explainer.has_at(positions, steps)
  claim out == old out + wording.of_steps(program, steps, steps.size)

  for at, step in steps {
    position = Int(positions[at])
    add_step(
      program,
      at + 1,
      step,
      @phrases.at(2 * position),
      @phrases.at(2 * position + 1),
      edit out,
    )
  }
}

inline fn add_step(
  program: Program,
  number: Int,
  step: Step,
  conclusion: [u8],
  citation: [u8],
  edit out: List<u8>,
) {
  proved require conclusion == wording.conclusion(program, step)
  proved require citation == wording.citation(program, step.fact)
  claim out == old out + wording.of_step(program, number, step)

  out.extend("  ")
  padded_size = out.size + wording.conclusion_width
  out.extend_number(number, 10)
  out.extend(". ")
  out.extend(conclusion)
  out.grow_to(padded_size, ' ')
  add_premises(step, edit out)
  out.extend(citation)
}

inline fn add_conclusion(program: Program, step: Step, edit out: List<u8>) {
  claim out == old out + wording.conclusion(program, step)

  owner = program.facts[step.fact].function
  program.add_place_label(step.conclusion.place, edit out, likely_owner: owner)
  program.add_field_label(step.conclusion.field, edit out)
  out.extend(" -> ")
  program.add_target_label(step.conclusion.target, edit out)
}

inline fn add_citation(program: Program, fact: FactId, edit out: List<u8>) {
  claim out == old out + wording.citation(program, fact)

  program.facts[fact].add_citation(edit out)
  out.push('\n')
}

inline fn add_premises(step: Step, edit out: List<u8>) {
  claim out == old out + wording.premises(step)

  out.extend(" by ")
  source = step.source else return
  out.extend_number(source + 1, 10)
  if step.pointer is some(pointer) {
    out.extend(", ")
    out.extend_number(pointer + 1, 10)
  }

  out.extend(" and ")
}

fn add_ending(program: Program, explained: Chain, edit out: List<u8>) {
  claim out == old out + wording.ending(program, explained)

  out.extend("  So it may change ")
  program.add_target_label(explained.subject.object, edit out)
  program.add_field_label(explained.subject.field, edit out)
  out.extend(" at ")
  add_citation(program, explained.store, edit out)
}

fn add_other_stores(program: Program, stores: [FactId], edit out: List<u8>) {
  claim out == old out + stores.flat_map(store => wording.of_other_store(program, store))

  for store in stores {
    out.extend("  And at ")
    add_citation(program, store, edit out)
  }
}

pub fn first_line(program: Program, subject: Subject, count: Size) -> Text {
  "{count.with_noun("function", "functions")} may change {program.subject_label(subject)}\n"
}

pub fn skipped_line(program: Program, skipped: [FunctionId]) -> List<u8> {
  var out = List<u8>()
  out.extend("\nSkipped:")
  for function in skipped {
    out.push(' ')
    out.extend(program.functions[function].name)
  }

  out.push('\n')
  out
}
