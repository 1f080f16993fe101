// Decides which flows to request when a pointer gains targets.
//
// One for each of its uses and each new target would do. But a large loop has thousands of both,
// and most of those flows would carry nothing that the others don't, so they're left out.
import bitset { BitSet }
import ./flow { Flow }
import ./layout { Layout }
import ./program { FactId, Place, Program, Target }
import ./sparse_set { SparseSet }

// This is only scratch space, which is kept so that it needn't be allocated for each pointer.
pub type Opener { objects: List<Target>, functions: List<Target>, seen_leaders: BitSet }

pub fn Opener.new() -> Opener {
  Opener { objects: [], functions: [], seen_leaders: BitSet.new() }
}

pub fn Opener.open(
  edit self,
  program: Program,
  layout: Layout,
  uses: [FactId],
  news: SparseSet,
  request: fn(Flow),
) {
  if uses.is_empty() { return }
  @sort_out(program, layout, news)

  // If what's loaded through the pointer is also stored through it, all of its objects are on one
  // loop. Once they're joined to that, any one of them can stand for the rest in the other uses.
  if @objects.size > 1 and round_trip(program, layout, uses) is some((load, store)) {
    for object in @objects[1..] {
      flow.each_through(program, load, object, request)
      flow.each_through(program, store, object, request)
    }

    @objects.truncate(1)
  }

  for fact in uses {
    for target in if fact.action is :call_through(_, _) { @functions[..] } else { @objects[..] } {
      flow.each_through(program, fact, target, request)
    }
  }
}

// Lists the new functions, and one new object from each group whose contents share a set.
fn Opener.sort_out(edit self, program: Program, layout: Layout, news: SparseSet) {
  @objects.clear()
  @functions.clear()
  news.each_member(number => {
    target = Target(number)
    if program.contents(target) is some(contents) {
      if @seen_leaders.add(Int(layout.leader(contents))) { @objects.push(target) }
    } else {
      @functions.push(target)
    }
  })

  for object in @objects {
    contents = program.contents(object) else panic("an object has contents")
    @seen_leaders.remove(Int(layout.leader(contents)))
  }
}

// Finds a load whose result is on a loop with the value of a store.
fn round_trip(program: Program, layout: Layout, uses: [FactId]) -> (FactId, FactId)? {
  var stores = Map<Place, FactId>()
  for fact in uses {
    if fact.action is :store(_, from) { stores[layout.leader(from)] = fact }
  }

  for fact in uses {
    if fact.action is :load(to, _) and stores.get(layout.leader(to)) is some(store) {
      return (fact, store)
    }
  }

  none
}
