// The words of many steps, kept end to end.
import ./chain { Step }
import ./program { Program }
import ./wording

pub type Phrases { text: List<u8>, bounds: List<Int>, pub readonly all: ProofOnly<List<List<u8>>> }
  claim @bounds.size == @all.size + 1 and @bounds[@all.size] == @text.size
  claim every n, phrase in @all { is_between(@text, @bounds[n], @bounds[n + 1], phrase) }

spec fn is_between(text: [u8], start: Int, end: Int, phrase: [u8]) -> Bool {
  opaque
  0 <= start <= end <= text.size and text[start..end] == phrase
}

pub fn Phrases.new() -> Phrases { Phrases { text: [], bounds: [0], all: proof_only([]) } }

pub inline fn Phrases.at(self, number: Int) -> [u8] {
  claim result == @all[number]

  @text[@bounds[number]..@bounds[number + 1]]
}

// Adds two phrases, which are the step's conclusion and its citation.
pub inline fn Phrases.add_step(edit self, program: Program, step: Step) {
  spec conclusion = wording.conclusion(program, step)
  spec citation = wording.citation(program, step.fact)
  claim @all == old @all + [conclusion, citation]

  fact = program.facts[step.fact]
  program.add_place_label(step.conclusion.place, edit @text, likely_owner: fact.function)
  @text.extend(" -> ")
  program.add_target_label(step.conclusion.target, edit @text)
  prove @text == old @text + conclusion
  middle = @text.size
  fact.add_citation(edit @text)
  @text.push('\n')
  prove @text == old @text + conclusion + citation
  proof joining_keeps_phrases(old @text, conclusion, citation, @text)
  @bounds.push(middle)
  @bounds.push(@text.size)
  @all = proof_only(@all + [conclusion, citation])
}

proof fn joining_keeps_phrases(a: [u8], b: [u8], c: [u8], joined: [u8]) {
  require joined == a + b + c
  claim is_between(joined, a.size, a.size + b.size, b)
  claim is_between(joined, a.size + b.size, joined.size, c)
  claim joined[..a.size] == a
}
