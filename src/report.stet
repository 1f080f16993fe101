// Words the answer to `writers`, and prints it.
import io
import parallel
import ./chain { Chain }
import ./network { Network }
import ./output
import ./program { Program, Target }
import ./routes { Tree }
import ./solver { Solution }
import ./writers { Explainer, Picker, Writer }

const conclusion_width = 40

// Writers are explained in groups, which share nothing, and a group is printed in batches. The
// groups affect which chains are found, so they mustn't depend on the number of threads.
const most_groups = 4
const smallest_group = 256
const batches_in_group = 32

// Many chains share a step, so each step's words are put together once. For step n, the conclusion
// is text[bounds[2n]..bounds[2n + 1]], and the citation follows it.
type Group { explainer: Explainer, text: List<u8>, bounds: List<Int> }

// Prints each function that may change the object, with a chain for one of its stores.
pub fn writers_of(program: Program, take solution: Solution, object: Target) {
  network = Network.new(program, solution.into_flows())
  tree = Tree.new(network, object)
  found = writers.find(program, tree)
  name = program.target_label(object)
  io.write_stdout("{found.size.with_noun("function", "functions")} may change {name}\n")

  batch_size = max(found.size.ceil_div(most_groups), smallest_group).ceil_div(batches_in_group)
  groups = parallel.map(found.chunks(batch_size * batches_in_group).list(), own => {
    Group.new(program, Explainer.new(program, network, tree, own.map(writer => writer.stores[0])))
  })

  output.print_in_order(found.size.ceil_div(batch_size), batch => {
    groups[batch / batches_in_group].text_for(program, found.chunk_up_to(batch, batch_size))
  })
}

fn Group.new(program: Program, take explainer: Explainer) -> Group {
  var text = List<u8>(), bounds: List<Int> = [0]
  for at in 0..explainer.known.size {
    prefetch(program, explainer, at)
    step = explainer.known.value_at(at)
    fact = program.facts[step.fact]
    program.add_place_label(step.conclusion.place, edit text, likely_owner: fact.function)
    text.extend(" -> ")
    program.add_target_label(step.conclusion.target, edit text)
    bounds.push(text.size)
    fact.add_citation(edit text)
    text.push('\n')
    bounds.push(text.size)
  }

  Group { explainer, text, bounds }
}

// Steps cite facts from all over the program. So a later step's fact and name are fetched early,
// and then the text that they refer to.
inline fn prefetch(program: Program, explainer: Explainer, at: Int) {
  if at + 16 >= explainer.known.size { return }
  far = explainer.known.value_at(at + 16)
  program.facts.prefetch(Int(far.fact))
  program.place_names.prefetch(Int(far.conclusion.place))

  near = explainer.known.value_at(at + 8)
  program.facts[near.fact].text.bytes.prefetch(0)
  program.functions.prefetch(Int(program.facts[near.fact].function))
  program.place_names[near.conclusion.place].bytes.prefetch(0)
}

fn Group.text_for(self, program: Program, batch: [Writer]) -> List<u8> {
  var out = List<u8>(), picker = Picker.new(@explainer)
  for writer in batch {
    out.push('\n')
    out.extend(program.functions[writer.function].name)
    out.push('\n')
    explained = @explainer.explain(program, writer.stores[0], edit picker)
    @add_chain(program, explained, picker.positions, edit out)
    for store in writer.stores[1..] {
      out.extend("  And at ")
      program.facts[store].add_citation(edit out)
      out.push('\n')
    }
  }

  out
}

fn Group.add_chain(self, program: Program, explained: Chain, positions: [u32], edit out: List<u8>) {
  proved require explained.is_valid(program)

  for at, step in explained.steps {
    bounds = @bounds[2 * Int(positions[at])..][..3]
    out.extend("  ")
    padded_size = out.size + conclusion_width
    out.extend_number(at + 1, 10)
    out.extend(". ")
    out.extend(@text[bounds[0]..bounds[1]])
    out.grow_to(padded_size, ' ')
    out.extend(" by ")
    if step.source is some(source) {
      out.extend_number(source + 1, 10)
      if step.pointer is some(pointer) {
        out.extend(", ")
        out.extend_number(pointer + 1, 10)
      }

      out.extend(" and ")
    }

    out.extend(@text[bounds[1]..bounds[2]])
  }

  out.extend("  So it may change ")
  program.add_target_label(explained.object, edit out)
  out.extend(" at ")
  program.facts[explained.store].add_citation(edit out)
  out.push('\n')
}
