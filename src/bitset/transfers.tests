import ../loading
import ../naming { place_label }

// Returns the channel and the variable of each end, in order.
fn described(program: Program, ends: [End]) -> List<Text> {
  ends
    .map(end => {
      channel = match end.channel {
        :field(field) => "field {program.field_names[field]}"
        :named => "named"
        :argument(position) => "argument {position}"
        :result => "result"
      }

      "{channel}: {place_label(program, end.variable)}"
    })
    .sorted()
}

test "a load hears of stores to its field and by *, and a load by * hears of them all" {
  program = loading.load("fn f()\nf: p->a = v\nf: *p = w\nf: x = p->a\nf: y = *p")
  all = Transfers.new(program)
  expect described(program, all.senders)
    == ["field : f.w", "field a: f.v", "named: f.v", "result: f.return"]
  expect described(program, all.receivers)
    == ["field : f.x", "field : f.y", "field a: f.x", "named: f.y"]
}

test "an indirect call sends its arguments and receives its result, and a direct one copies them" {
  program = loading.load("fn f(a)\nf: r = (*p)(v, w)\nf: s = f(v, w)")
  all = Transfers.new(program)
  expect described(program, all.senders)
    == ["argument 0: f.v", "argument 1: f.w", "result: f.return"]
  expect described(program, all.receivers) == ["argument 0: f.a", "result: f.r"]
  expect all.copies.map(flow => place_label(program, flow.to)) == ["f.a", "f.s"]
}
