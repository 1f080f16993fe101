import ../loading
import ../model
import ../naming { place_label, place_named, target_label }
import ../program { Place, Target }
import ../solving { Span }
import ../sparse_set { SparseSet }
import ./hub_targets { HubTargets }
import ./ports

pub fn solve(
  program: Program,
  tuning: Tuning = Tuning {},
  detail: Detail = :references,
) -> HubSolution {
  attempt(program, detail, HubAllowance { work: Int.max_value() }, tuning)
    else panic("its allowance has no end")
}

// Random programs are small, so they need small stripes and hubs to use those as a large one would.
// This turns a drawn number into such a tuning. For any particular one, write it out.
pub fn drawn_tuning(choice: Int, patience: Int) -> Tuning {
  hub_levels = u8([3, 1, 0, 3][choice / 32 % 4])
  Tuning {
    shard_bits: choice % 4,
    stripe_bits: choice / 4 % 2,
    hub_size: u32([0, 1, 2, 8][choice / 8 % 4]),
    hub_levels,
    load_levels: hub_levels + u8([0, 4][choice / 128 % 2]),
    listed_fields: u8([0, 1, 2, 8, 1][choice % 5]),
    crowd_size: u32([0, 1, 2][choice % 3]),
    patience,
  }
}

// Returns what each place may point to, sorted.
fn labels(program: Program, solution: HubSolution) -> List<List<Text>> {
  nodes = List.filled_by(program.place_names.size, n => solution.layout.nodes.of(Place(n)))
  sets = HubTargets.new(solution, nodes, Span.all(program))
  List.filled_by(nodes.size, n => {
    var set = SparseSet.new()
    sets.spell_out(n, edit set)
    expect set.is_empty() == (solution.members(nodes[n]).count == 0)
    sparse_set.list_of(set).map(target => target_label(program, Target(target))).sorted()
  })
}

fn expect_agreement(source: model.Model, order: u32, tuning: Tuning) {
  expected = source.solve()
  text = source.file(order)
  program = loading.load(text)

  // Loops are sought after every round that adds a flow, now and then, and only at the start.
  for patience in [0, 1, 1 << 30] {
    solution = solve(program, Tuning { ..tuning, patience })
    found = labels(program, solution)
    for place: Place, _ in program.place_names {
      expect found[Int(place)] == expected.of(place_label(program, place))
    }
  }
}

test "the hub solver agrees with the model, in any order and on any number of shards" (
  seed: u32,
  order: u32,
  choice: u8,
) {
  expect_agreement(model.random_model(seed), order, drawn_tuning(choice, 0))
}

test "the hub solver agrees with the model on larger programs" {
  set_time_limit(480s)
  for seed in 0..40 {
    expect_agreement(model.random_model(u32(seed), 400), 0, drawn_tuning(seed * 11, 0))
  }
}

test "a walker gets all that it can reach from its starts, and no more" (seed: u32, choice: u8) {
  expect_agreement(model.random_walks(seed), seed, drawn_tuning(choice, 0))
}

test "the hub solver keeps fields apart as the model does" (seed: u32, fields: u32, choice: u8) {
  expect_agreement(model.random_model(seed).with_fields(fields), seed, drawn_tuning(choice, 0))
}

test "a walker by fields gets just what it can reach by them" (seed: u32, fields: u32, choice: u8) {
  expect_agreement(model.random_walks(seed).with_fields(fields), seed, drawn_tuning(choice, 0))
}

test "crowds pass on just what their common objects would" (seed: u32, choice: u8) {
  expect_agreement(model.random_crowds(seed), seed, drawn_tuning(choice, 0))
}

test "there may be more shards than places" {
  for seed in 0..3 {
    expect_agreement(model.random_model(u32(seed)), 0, Tuning { shard_bits: 6, stripe_bits: 0 })
  }
}

// Returns the groups of two or more places that share a set.
fn groups(facts: [Str], patience: Int = 0) -> List<Text> {
  text = loading.file_of_f(facts)
  program = loading.load(text)
  layout = solve(program, Tuning { shard_bits: 2, stripe_bits: 0, patience }).layout
  places = program.places_by_label()
  places
    .filter(place => layout.nodes.of(place) != ports.nowhere)
    .group_by(place => layout.nodes.of(place))
    .values()
    .filter(group => group.size > 1)
    .map(group => group.map(place => place_label(program, place)).join(" "))
}

// With only one source, a place would share that one's set from the start.
const own_objects: List<Str> = ["in = new In", "b = new B", "c = new C", "out = new Out"]

test "a loop of copies is collapsed, but not what leads into it or out of it" {
  expect groups(["a = in", "b = a", "c = b", "a = c", "out = c"] + own_objects) == ["f.a f.b f.c"]
}

test "a loop that only appears through a pointer is collapsed too" {
  expect groups(["p = new Box", "a = *p", "b = a", "b = new B", "*p = b"]) == ["*Box f.a f.b"]
}

test "a large set is sent as one hub, and loads through it take a link for each object" {
  var text = "fn f()\n"
  for n in 0..50 {
    text.add("f: p = new o{n}\nf: q{n} = p\nf: q{n} = new own{n}\nf: x{n} = *q{n}\n")
  }

  program = loading.load(text)
  solution = solve(program)
  q = place_named(program, "q7")
  expect solution.members(solution.layout.nodes.of(q)).count == 2
  expect solution.opened.size == 3 * 50
}

test "a large set that's three loads deep isn't copied to each of its readers" {
  var text = "fn f()\n"
  for n in 0..100 {
    text.add("f: all = a{n}_0\nf: p{n}_0 = all\nf: p{n}_0 = new own{n}\nf: a{n}_0 = new o{n}_0\n")
    for k in 1..=3 {
      text.add("f: a{n}_{k} = new o{n}_{k}\nf: *a{n}_{k - 1} = a{n}_{k}\n")
      text.add("f: p{n}_{k} = *p{n}_{k - 1}\n")
    }
  }

  program = loading.load(text)
  solution = solve(program)
  reader = place_named(program, "p7_3")
  expect labels(program, solution)[Int(reader)].size == 100
  expect solution.members(solution.layout.nodes.of(reader)).count == 1
}

test "walking a circular list of hubs comes to an end" {
  var text = "fn f()\nf: p = *p\n"
  for n in 0..20 {
    text.add("f: p = new o{n}\nf: n{n} = new o{n}\nf: *n{n} = n{(n + 1) % 20}\n")
  }

  program = loading.load(text)
  solution = solve(program, Tuning { hub_size: 0, patience: 1 << 30 })
  p = place_named(program, "p")
  expect labels(program, solution)[Int(p)].size == 20
}

test "ports don't multiply at each level when a circle is walked by both loads and calls" {
  var text = "fn f()\nf: p = *p\nf: p = (*p)()\n"
  for n in 0..20 {
    next = (n + 1) % 20
    text.add("fn h{n}()\nf: p = @n{n}\nf: @n{n} = new o{n}\nf: @n{n} = &h{n}\n")
    text.add("f: *@n{n} = @n{next}\nh{n}: return @n{next}\n")
  }

  program = loading.load(text)
  tuning = Tuning { hub_size: 0, patience: 1 << 30 }
  fewer = solve(program, Tuning { ..tuning, load_levels: 5 }).layout.nodes.ports.size
  more = solve(program, Tuning { ..tuning, load_levels: 10 }).layout.nodes.ports.size
  expect fewer < more < 3 * fewer
}

test "when two pointers are collapsed, so is all that's loaded through them" {
  loads = ["x = *a", "y = *b", "xx = *x", "yy = *y"]
  expect groups(["a = new A", "b = new B", "a = b", "b = a"] + loads, patience: 1 << 30)
    == ["f.a f.b", "f.x f.y", "f.xx f.yy"]
}

// Returns how many members the nodes keep, when 100 functions each walk a list of 100 links.
fn members_kept(walk: [Str], links: [Str] = ["*link_"]) -> Int {
  var text = "fn f()\nf: @first = link0\n"
  for n in 0..100 {
    text.add("f: link{n} = new o{n}\n")
    text.add("f: {links[n % links.size].replace("_", "{n}")} = link{n + 1}\n")
    text.add("fn walk{n}(p)\nf: walk{n}(@first)\n")
    for fact in walk { text.add("walk{n}: {fact.replace("_", "{n}")}\n") }
  }

  program = loading.load(text)
  solution = solve(program)
  p = place_named(program, "p")
  expect labels(program, solution)[Int(p)].count(label => label.starts_with("o")) == 100
  List.filled_by(solution.layout.nodes.count(), n => Int(solution.members(NodeId(n)).count)).sum()
}

test "a structure isn't copied to each function that walks it" {
  expect members_kept(["p = *p"]) < 2000
  expect members_kept(["q = *p", "p = q"]) < 2000
  expect members_kept(["q = *p", "walk_(q)"]) < 2000
  expect members_kept(["p = *p", "p = new Own_"]) < 2000
}

test "a structure isn't copied to each function that walks it by fields" {
  expect members_kept(["p = p->next"], ["link_->next"]) < 2000
  expect members_kept(["p = *p"], ["link_->next"]) < 2000
  expect members_kept(["p = p->next"], ["link_->next", "*link_"]) < 2000

  sides: List<Str> = ["link_->left", "link_->right"]
  expect members_kept(["p = p->left", "p = p->right"], sides) < 2000
  expect members_kept(["l = p->left", "walk_(l)", "r = p->right", "walk_(r)"], sides) < 2000

  reads = ["a", "b", "c", "d"].map(field => "{field} = p->{field}")
  expect members_kept(["p = p->left", "p = p->right"] + reads.map(fact => fact[..]), sides) < 2000
}

test "a structure isn't copied to each walker that also walks a list of its own" {
  var walk: List<Text> = ["p = *p", "p = own0"]
  for k in 0..12 {
    walk.extend(["own{k} = new Own_x{k}", "*own{k} = own{k + 1}"])
  }

  expect members_kept(walk.map(fact => fact[..])) < 8000
}

test "ports don't multiply at each level when a graph is walked by several fields" {
  var text = "fn f()\n"
  for n in 0..20 {
    text.add("f: @all = n{n}\nf: n{n} = new o{n}\n")
    for k in 1..=3 { text.add("f: n{n}->f{k} = n{(n + k) % 20}\n") }
  }

  for n in 0..9 {
    text.add("f: p{n} = @all\nf: q{n} = 0\nf: p{n} = q{n}\n")
    for k in 1..=3 { text.add("f: q{n} = p{n}->f{k}\n") }
  }

  // Each walker has ports for three levels, and a fourth would make it 120 each.
  expect solve(loading.load(text)).layout.nodes.ports.size < 9 * 60
}

test "ports don't multiply when every set is a hub" {
  seed: u32 = 2_074_569_388
  all_hubs = Tuning {
    shard_bits: 2,
    stripe_bits: 0,
    hub_size: 0,
    load_levels: 7,
    listed_fields: 1,
    crowd_size: 1,
  }

  expect_agreement(model.random_model(seed).with_fields(seed), seed, all_hubs)
}

test "wherever its allowance runs out, the hub solver gives the right answer or none" (
  seed: u32,
  choice: u8,
  work: u16,
  has_crowds: Bool,
) {
  source = if has_crowds { model.random_crowds(seed) } else { model.random_walks(seed) }
  text = source.file(seed)
  program = loading.load(text)
  tuning = drawn_tuning(choice, 1)
  solution = attempt(program, :references, HubAllowance { work: work % 4096, free_work: 0 }, tuning)
    else return
  expect labels(program, solution) == labels(program, solve(program, tuning))
}

test "the hub solver gives up on work that comes all at once, but not over many rounds" {
  var wide = "fn f()\nf: p = new o0\n", deep = "fn f()\nf: p0 = n0\n"
  for n in 0..2000 {
    wide.add("f: q{n} = p\nf: q{n} = new o{n}\nf: x{n} = *q{n}\n")
    deep.add("f: n{n} = new o{n}\nf: *n{n} = n{n + 1}\nf: p{n + 1} = *p{n}\n")
  }

  little = HubAllowance { work: 8000, free_work: 32 }
  expect attempt(loading.load(wide), :references, little) is none
  expect attempt(loading.load(deep), :references, little) is not none
}
