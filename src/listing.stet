// The answers to `points-to` and `calls`, which have a line for each reference or call. Each part
// of the program is solved by itself, and only what's needed to print its lines is kept.
part proofs/listing

import parallel
import ./analysis { Analysis, SetKey }
import ./output
import ./program { Fact, Field, FunctionId, Place, Program, Target, any_field }
import ./rows { Rows }
import ./rules { is_derivable_in }
import ./solving { Span }
import ./sparse_set { SparseSet }
import ./targets { Targets }
import ./wording

// Lines are printed in batches that name about this many targets, and so fit in a core's cache.
const batch_weight = 50_000

// One part's lines. Line n begins with row n of `heads`, and names the targets in set `sets[n]`.
pub type Listing {
  heads: Rows<u8>,
  sets: List<u32>,
  topics: List<Topic>,
  targets: Targets,
  names: Rows<u8>,
  pub readonly program: ProofOnly<Program>,
  pub readonly wanted: ProofOnly<Span>,
  pub readonly lines: ProofOnly<List<Line>>,
}
  claim have_heads(@lines, @heads) and @sets.size == @lines.size
  claim are_names(@program, @wanted, @names.all)
  claim every at, line in @lines {
    every target: Target {
      @targets.has(@sets[at], target) == is_due(@program, @wanted, line, target)
    }
  }

// The object, global or function that a line belongs to, which decides its order among those of all
// the parts.
type Owner { kind: Kind, name: Str }
type Kind = object | global | function

// Consecutive lines with one owner. `weight` is about how many targets they name.
type Topic { owner: Owner, first_line: Int, end_line: Int, weight: Int = 0 }

// `keys` has each set's key, and `by_key` the reverse.
type Draft {
  heads: Rows<u8> = Rows.new(),
  sets: List<u32> = [],
  topics: List<Topic> = [],
  keys: List<SetKey> = [],
  by_key: List<u32?>,
  lines: ProofOnly<List<Line>> = proof_only([]),
}
  claim have_heads(@lines, @heads) and @sets.size == @lines.size
  claim every key, known in @by_key {
    if known is some(set) { set < @keys.size and Int(@keys[set]) == key }
  }

pub fn of_references(program: Program, solved: Analysis) -> Listing {
  proved require solved.is_exact(program), solved.detail() is :fields
  claim identical(result.program, program) and result.wanted == Span.all(program)

  // Each reference or field that may point to something has a line, and each line has its label.
  claim every place: Place {
    every field: Field {
      if program.has(place) { is_listed(program, result.lines, place, field) }
    }
  }

  claim every line in result.lines { line.has_label(program) }

  var draft = Draft.new(solved), head = List<u8>(), function = -1
  places = program.places_by_label()
  for at, place in places {
    invariant every done in places[..at] { is_listed(program, draft.lines, done, any_field) }
    invariant every line in draft.lines { line.has_label(program) }

    if at < program.first_local() {
      kind: Kind = if at < program.object_count { :object } else { :global }
      draft.add_topic(Owner { kind, name: program.place_names[place] })
    } else if at == program.end_of_locals(function) {
      function += 1
      draft.add_topic(Owner { kind: :function, name: program.functions[function].name })
    }

    draft.add_reference(program, solved, place, any_field, FunctionId(max(function, 0)), edit head)
  }

  // Topics are sorted by owner before they're printed, so these follow their objects' own lines.
  cells = solved.cells_in_order(program)
  for at, cell in cells {
    invariant every done in places { is_listed(program, draft.lines, done, any_field) }
    invariant every done in cells[..at] {
      done.field == any_field or is_listed(program, draft.lines, done.contents, done.field)
    }

    invariant every line in draft.lines { line.has_label(program) }

    if cell.field == any_field { continue }
    draft.add_topic(Owner { kind: :object, name: program.place_names[cell.contents] })
    draft.add_reference(program, solved, cell.contents, cell.field, FunctionId(0), edit head)
  }

  draft.finish(program, solved, Span.all(program))
}

pub fn of_calls(program: Program, solved: Analysis) -> Listing {
  proved require solved.is_exact(program)
  claim identical(result.program, program) and result.wanted == Span.functions(program)

  // Each indirect call has a line, which cites it and is about the reference that it calls.
  claim result.lines == program.facts.flat_map(fact => call_line(fact))

  var draft = Draft.new(solved), head = List<u8>()
  for fact in program.facts {
    :call_through(pointer, _) = fact.action else continue
    draft.add_topic(Owner { kind: :function, name: program.functions[fact.function].name })
    head.clear()
    fact.add_citation(edit head)
    draft.add_line(program, solved, head, program.variable(pointer), any_field)
  }

  draft.finish(program, solved, Span.functions(program))
}

fn Draft.new(solved: Analysis) -> Draft { Draft { by_key: List.filled(solved.key_count(), none) } }

fn Draft.add_topic(edit self, take owner: Owner) {
  @topics.push(Topic { owner, first_line: @sets.size, end_line: @sets.size })
}

// Adds a line, unless the place or its field points nowhere. `head` is only scratch space.
inline fn Draft.add_reference(
  edit self,
  program: Program,
  solved: Analysis,
  place: Place,
  field: Field,
  likely_owner: FunctionId,
  edit head: List<u8>,
) {
  proved require solved.is_exact(program), @has_keys_from(program, solved)
  proved require solved.detail().keeps(program, place, field)
  claim @has_keys_from(program, solved) and is_listed(program, @lines, place, field)
  claim @lines == old @lines
    or @lines
      == old @lines + [
        Line {
          head: program.place_words(place, likely_owner) + program.field_words(field),
          place,
          field,
        },
      ]

  key = solved.key_for(program, place, field)
  if solved.is_empty(key) { return }
  head.clear()
  program.add_place_label(place, edit head, likely_owner)
  program.add_field_label(field, edit head)
  @add_line(program, solved, head, place, field)
}

inline fn Draft.add_line(
  edit self,
  program: Program,
  solved: Analysis,
  head: [u8],
  place: Place,
  field: Field,
) {
  proved require @has_keys_from(program, solved), solved.detail().keeps(program, place, field)
  claim @has_keys_from(program, solved) and @lines == old @lines + [Line { head, place, field }]

  key = solved.key_for(program, place, field)
  set = @by_key[Int(key)] else u32(@keys.size)
  if set == @keys.size {
    @keys.push(key)
    @by_key[Int(key)] = set
  }

  @heads.push(head)
  @sets.push(set)
  @lines = proof_only(@lines + [Line { head, place, field }])
  @topics[@topics.size - 1].end_line = @sets.size
}

fn Draft.finish(take self, program: Program, solved: Analysis, wanted: Span) -> Listing {
  proved require solved.is_exact(program), @has_keys_from(program, solved)
  claim identical(result.program, program) and result.wanted == wanted and result.lines == @lines

  targets = solved.targets(@keys, wanted)
  Listing {
    topics: weigh(take @topics, @sets, targets),
    lines: @lines,
    heads: take @heads,
    sets: take @sets,
    targets,
    names: names_of(program, wanted),
    program: proof_only(program),
    wanted: proof_only(wanted),
  }
}

// Divides any topic that's too much for one batch.
fn weigh(take wholes: List<Topic>, sets: [u32], targets: Targets) -> List<Topic> {
  from wholes

  var topics = List<Topic>()
  for whole in wholes {
    var topic = Topic { ..whole, end_line: whole.first_line }
    while topic.end_line < whole.end_line {
      topic.weight += 1 + targets.count_at_most(sets[topic.end_line])
      topic.end_line += 1
      if topic.weight >= batch_weight or topic.end_line == whole.end_line {
        topics.push(topic)
        topic = Topic { ..topic, first_line: topic.end_line, weight: 0 }
      }
    }
  }

  topics
}

fn names_of(program: Program, wanted: Span) -> Rows<u8> {
  claim are_names(program, wanted, result.all)

  var names = Rows<u8>.new(), name = List<u8>()
  for number in 0..wanted.end {
    invariant names.all.size == number
      and are_names(program, Span { ..wanted, end: number }, names.all)

    name.clear()
    if wanted.has(Target(number)) {
      name.push(' ')
      program.add_target_label(Target(number), edit name)
    }

    names.push(name)
  }

  names
}

// Prints the lines of all the parts, in order.
pub fn print(listings: [Listing]) {
  batches = Batches.new(listings)
  output.print_in_order(batches.count(), batch => batches.text(listings, batch))
}

// A batch is a range of `order`, which has each topic with the number of its part.
type Batches { order: List<(u32, u32)>, ranges: List<(Int, Int)> }

fn Batches.new(listings: [Listing]) -> Batches uses nothing {
  var order = List<(u32, u32)>()
  for part, listing in listings {
    for topic in 0..listing.topics.size { order.push((u32(part), u32(topic))) }
  }

  // The sort is stable, and an owner is in only one part.
  parallel.sort_by(edit order, ((part, topic)) => {
    owner = listings[part].topics[topic].owner
    (Int(owner.kind), owner.name)
  })

  weights = order.map(((part, topic)) => listings[part].topics[topic].weight)
  Batches { order, ranges: output.batches(weights, batch_weight) }
}

fn Batches.count(self) -> Int { @ranges.size }

fn Batches.text(self, listings: [Listing], batch: Int) -> List<u8> {
  var out = List<u8>(), set = SparseSet.new()
  (first, end) = @ranges[batch]
  for (part, topic) in @order[first..end] { listings[part].add_topic(topic, edit set, edit out) }

  out
}

// `set` is only scratch space.
fn Listing.add_topic(self, topic: u32, edit set: SparseSet, edit out: List<u8>) {
  for at in @topics[topic].first_line..@topics[topic].end_line { @add_line(at, edit set, edit out) }
}

fn Listing.add_line(self, at: Int, edit set: SparseSet, edit out: List<u8>) {
  // A line names just the wanted targets that can be derived for its reference.
  claim out == old out + @lines[at].head + wording.of_targets(@program, set.members())
  claim every target: Target {
    set.members().has(u32(target)) == is_due(@program, @wanted, @lines[at], target)
  }

  out.extend(@heads.at(at))
  out.extend(" ->")
  @targets.spell_out(@sets[at], edit set)
  prove every number in set.members() { @wanted.has(Target(number)) }
  size_without_names = out.size
  set.add_names(@names, edit out)
  if out.size == size_without_names { out.extend(" nothing") }
  out.push('\n')
}
