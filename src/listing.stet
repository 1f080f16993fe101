// The answers to `points-to` and `calls`, which have a line for each reference or call. Each part
// of the program is solved by itself, and only what's needed to print its lines is kept.
import parallel
import ./output
import ./ports { NodeId }
import ./program { Place, Program, Target }
import ./solver { Solution }
import ./sparse_set { SparseSet }
import ./targets { Span, Targets }

// Lines are printed in batches that name about this many targets, and so fit in a core's cache.
const batch_weight = 50_000

// One part's lines. Target n is worded as names[name_bounds[n]..name_bounds[n + 1]].
pub type Listing {
  lines: List<Line>,
  heads: List<u8>,
  topics: List<Topic>,
  targets: Targets,
  names: List<u8>,
  name_bounds: List<Int>,
}

// A line begins with its listing's `heads`, from `start` up to the next line's.
type Line { start: Int, set: u32 }

// What a line is about, which decides its order among those of all the parts.
type Subject { kind: Kind, name: Str }
type Kind = object | global | function

// Consecutive lines with one subject. `weight` is about how many targets they name.
type Topic { subject: Subject, first_line: Int, end_line: Int, weight: Int = 0 }

// `nodes` has each set's node, and `sets` the reverse.
type Draft {
  lines: List<Line> = [],
  heads: List<u8> = [],
  topics: List<Topic> = [],
  nodes: List<NodeId> = [],
  sets: SideTable<NodeId, u32?>,
}

// Has a line for each reference that may point to something.
pub fn of_references(program: Program, solution: Solution) -> Listing {
  var draft = Draft.new(solution)
  for number, name in program.place_names[..program.first_local()] {
    kind: Kind = if number < program.object_count { :object } else { :global }
    draft.add_topic(Subject { kind, name })
    if draft.add_reference(solution, Place(number)) {
      program.add_place_label(Place(number), edit draft.heads)
    }
  }

  places = program.places_by_label()
  for at, function in program.functions {
    draft.add_topic(Subject { kind: :function, name: function.name })
    for place in places[Int(function.first_place)..program.end_of_locals(at)] {
      if draft.add_reference(solution, place) {
        function.add_label(program, place, edit draft.heads)
      }
    }
  }

  draft.finish(program, solution, Span.all(program))
}

// Has a line for each indirect call, with the functions that it may call.
pub fn of_calls(program: Program, solution: Solution) -> Listing {
  var draft = Draft.new(solution)
  for fact in program.facts {
    :call_through(pointer, _) = fact.action else continue
    draft.add_topic(Subject { kind: :function, name: program.functions[fact.function].name })
    draft.add_line(solution.layout.nodes.of(pointer))
    fact.add_citation(edit draft.heads)
  }

  draft.finish(program, solution, Span.functions(program))
}

fn Draft.new(solution: Solution) -> Draft {
  Draft { sets: SideTable.with_size(solution.layout.nodes.count(), none) }
}

fn Draft.add_topic(edit self, take subject: Subject) {
  @topics.push(Topic { subject, first_line: @lines.size, end_line: @lines.size })
}

// Starts a line, unless the place points nowhere. Returns whether it did.
fn Draft.add_reference(edit self, solution: Solution, place: Place) -> Bool {
  node = solution.layout.nodes.of(place)
  if solution.members(node).count == 0 { return false }
  @add_line(node)
  true
}

fn Draft.add_line(edit self, node: NodeId) {
  set = @sets[node] else u32(@nodes.size)
  if set == @nodes.size {
    @nodes.push(node)
    @sets[node] = set
  }

  @lines.push(Line { start: @heads.size, set })
  @topics[@topics.size - 1].end_line = @lines.size
}

// Keeps only the wanted targets, and divides any topic that's too much for one batch.
fn Draft.finish(take self, program: Program, solution: Solution, wanted: Span) -> Listing {
  targets = Targets.new(solution, @nodes, wanted)
  var topics = List<Topic>()
  for whole in @topics {
    var topic = Topic { ..whole, end_line: whole.first_line }
    while topic.end_line < whole.end_line {
      topic.weight += 1 + targets.count_at_most(@lines[topic.end_line].set)
      topic.end_line += 1
      if topic.weight >= batch_weight or topic.end_line == whole.end_line {
        topics.push(topic)
        topic = Topic { ..topic, first_line: topic.end_line, weight: 0 }
      }
    }
  }

  var names = List<u8>(), name_bounds: List<Int> = [0]
  for target: Target, _ in program.target_names {
    if wanted.has(target) {
      names.push(' ')
      program.add_target_label(target, edit names)
    }

    name_bounds.push(names.size)
  }

  Listing { lines: take @lines, heads: take @heads, topics, targets, names, name_bounds }
}

// Prints the lines of all the parts, in order.
pub fn print(listings: [Listing]) {
  batches = Batches.new(listings)
  output.print_in_order(batches.count(), batch => batches.text(listings, batch))
}

// Batch n has the topics in order[bounds[n]..bounds[n + 1]], each with the number of its part.
type Batches { order: List<(u32, u32)>, bounds: List<Int> }

fn Batches.new(listings: [Listing]) -> Batches {
  var order = List<(u32, u32)>()
  for part, listing in listings {
    for topic in 0..listing.topics.size { order.push((u32(part), u32(topic))) }
  }

  // The sort is stable, and a subject is in only one part.
  parallel.sort_by(edit order, ((part, topic)) => {
    subject = listings[part].topics[topic].subject
    (Int(subject.kind), subject.name)
  })

  var bounds: List<Int> = [0], weight = 0
  for at, (part, topic) in order {
    weight += listings[part].topics[topic].weight
    if weight >= batch_weight or at + 1 == order.size {
      bounds.push(at + 1)
      weight = 0
    }
  }

  Batches { order, bounds }
}

fn Batches.count(self) -> Int { @bounds.size - 1 }

fn Batches.text(self, listings: [Listing], batch: Int) -> List<u8> {
  var out = List<u8>(), set = SparseSet.new()
  for (part, topic) in @order[@bounds[batch]..@bounds[batch + 1]] {
    listings[part].add_topic(topic, edit set, edit out)
  }

  out
}

// `set` is only scratch space.
fn Listing.add_topic(self, topic: u32, edit set: SparseSet, edit out: List<u8>) {
  for at in @topics[topic].first_line..@topics[topic].end_line {
    out.extend(@heads[@lines[at].start..(@lines.get(at + 1)?.start else @heads.size)])
    out.extend(" ->")
    @targets.spell_out(@lines[at].set, edit set)
    set.each_member(target => out.extend(@names[@name_bounds[target]..@name_bounds[target + 1]]))
    if set.is_empty() { out.extend(" nothing") }
    out.push('\n')
  }
}
