import ../explainer { Explainer, Picker }
import ../loading
import ../program { FactId, Subject }
import ./bitset_solver { any_model }

test "the bitset solver's rounds give each store that may change an object a valid chain" (
  seed: u32,
  kind: u8,
) {
  text = any_model(seed, kind).file(seed)
  program = loading.load(text)
  trail = Trail.new(bitset_solver.solve(program))
  last = trail.solution.sets.ids
  for number in 0..program.object_count {
    object = Target(number)
    stores = List.filled_by(program.facts.size, at => FactId(at)).filter(fact => {
      program.facts[fact].action is :store(pointer, _, _) and trail.has(last, pointer, object)
    })

    var explainer = Explainer.new(Subject { object }), picker = Picker.new()
    explainer.add(program, :bitset(copy trail), stores)
    for store in stores {
      expect explainer.explain(program, store, edit picker).is_valid(program)
    }
  }
}
