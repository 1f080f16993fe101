// What each command prints, and that nothing but the facts decides it.
import server/scenarios { CommandResult, run_command }
import ../main { answer_without_line_numbers, bank, printed, with_tool }
import ../model

test "writers explains each function that may change the object" with scenarios {
  expected = """
    2 functions may change Savings

    charge_fee
      1. main.savings -> Savings               by line 3: main: savings = new Savings
      2. month_end.account -> Savings          by 1 and line 9: main: month_end(savings)
      3. main.hook -> charge_fee()             by line 7: main: hook = &charge_fee
      4. register.callback -> charge_fee()     by 3 and line 8: main: register(hook)
      5. @hooks -> HookTable                   by line 17: register: @hooks = new HookTable
      6. *HookTable -> charge_fee()            by 4, 5 and line 18: register: *@hooks = callback
      7. month_end.hook -> charge_fee()        by 6, 5 and line 21: month_end: hook = *@hooks
      8. charge_fee.account -> Savings         by 2, 7 and line 22: month_end: (*hook)(account)
      So it may change Savings at line 25: charge_fee: *account = 5

    deposit
      1. main.savings -> Savings               by line 3: main: savings = new Savings
      2. deposit.account -> Savings            by 1 and line 6: main: deposit(savings, 100)
      So it may change Savings at line 14: deposit: *account = amount
    """
  with_tool(() => {
    expect run_command("writers bank Savings") == printed(expected)
    expect run_command("writers bank Rates") == printed("0 functions may change Rates")
  })
}

test "a writer's other stores are listed" with scenarios {
  expected = """
    1 function may change Box

    f
      1. f.p -> Box                            by line 2: f: p = new Box
      So it may change Box at line 3: f: *p = 1
      And at line 4: f: *p = 2
    """
  facts = "fn f()\nf: p = new Box\nf: *p = 1\nf: *p = 2\nf: *q = p"
  with_tool(() => {
    expect run_command("writers - Box", input: facts) == printed(expected)
  })
}

test "points-to lists each reference that may point to something" with scenarios {
  expected = """
    *HookTable -> charge_fee()
    @hooks -> HookTable
    charge_fee.account -> Savings
    deposit.account -> Savings
    main.hook -> charge_fee()
    main.log -> Log
    main.rates -> Rates
    main.savings -> Savings
    main.spare -> wipe()
    month_end.account -> Savings
    month_end.hook -> charge_fee()
    register.callback -> charge_fee()
    wipe.anything -> Log
    """
  with_tool(() => {
    expect run_command("points-to bank") == printed(expected)
    expect run_command("--threads 3 points-to -", input: bank) == printed(expected)
    expect run_command("points-to -", input: "") == CommandResult {}
  })
}

test "calls lists only the functions that reach each call's reference" with scenarios {
  with_tool(() => {
    expect run_command("calls bank")
      == printed("line 22: month_end: (*hook)(account) -> charge_fee()")
    expect run_command("calls -", input: "fn f()\nf: p = new Box\nf: q = &f\nf: (*p)()")
      == printed("line 4: f: (*p)() -> nothing")
  })
}

test "an indirect call pairs arguments from the left, and an object can't be called"
    with scenarios {
  facts = """
    fn main()
    main: a = new A
    main: b = new B
    main: h = &one
    main: h = &three
    main: h = new NotCode
    main: r = (*h)(a, b)
    main: *h = a
    main: s = *h
    main: t = (*a)(b)
    fn one(x)
    one: return x
    fn three(x, y, z)
    three: return z
    """
  expected = """
    *NotCode -> A
    main.a -> A
    main.b -> B
    main.h -> NotCode one() three()
    main.r -> A
    main.s -> A
    one.return -> A
    one.x -> A
    three.x -> A
    three.y -> B
    """
  with_tool(() => {
    expect run_command("points-to -", input: facts) == printed(expected)
  })
}

test "a parameter may be a global" with scenarios {
  facts = """
    fn main()
    main: p = new Box
    main: keep(p)
    fn keep(@g)
    fn clear()
    clear: *@g = 0
    fn other()
    other: *g = 0
    """
  expected = """
    1 function may change Box

    clear
      1. main.p -> Box                         by line 2: main: p = new Box
      2. @g -> Box                             by 1 and line 3: main: keep(p)
      So it may change Box at line 6: clear: *@g = 0
    """
  with_tool(() => {
    expect run_command("writers - Box", input: facts) == printed(expected)
  })
}

test "a chain follows the facts through a call, whatever their order in the file" with scenarios {
  facts = """
    f: *c = 0
    f: a = c
    f: c = id(b)
    f: b = a
    f: a = new Box
    id: return x
    fn id(x)
    fn f()
    """
  expected = """
    1 function may change Box

    f
      1. f.a -> Box                            by line 5: f: a = new Box
      2. f.b -> Box                            by 1 and line 4: f: b = a
      3. id.x -> Box                           by 2 and line 3: f: c = id(b)
      4. id.return -> Box                      by 3 and line 6: id: return x
      5. f.c -> Box                            by 4 and line 3: f: c = id(b)
      So it may change Box at line 1: f: *c = 0
    """
  with_tool(() => {
    expect run_command("writers - Box --threads 3", input: facts) == printed(expected)
  })
}

test "a repeated call is listed once, and one that's spaced differently is another" with scenarios {
  facts = """
    fn f()
    fn g()
    f: q = g
    f: (*q)()
    f: p = &g
    f: (*p)(0)
    f: (*p)(0)  # again
    f: (*p)( 0 )
    """
  expected = """
    line 8: f: (*p)( 0 ) -> g()
    line 6: f: (*p)(0) -> g()
    line 4: f: (*q)() -> nothing
    """
  with_tool(() => {
    expect run_command("calls -", input: facts) == printed(expected)
  })
}

// ## Order, threads and spelling

test "no answer or chain depends on the order of the facts or the number of threads" (
  seed: u32,
  order: u32,
  more_threads: u8,
  has_fields: Bool,
) with scenarios {
  var source = model.random_model(seed, 200)
  if has_fields { source = source.with_fields(seed) }
  source.rules.push(("f0", :allocate("v0", "o0")))
  with_tool(() => {
    for command in ["writers - o0", "points-to -", "calls -"] {
      expect answer_without_line_numbers("{command} -j {2 + more_threads % 7}", source.file(order))
        == answer_without_line_numbers("{command} -j 1", source.file(0))
    }
  })
}

// Each stands in for the v of the model's variables. The long ones take lines past the quick
// readings' windows, so that they differ only far from their start.
const odd_stems = [
  "$", "x@", "return$", "_an_old_and_rather_long_Name_",
  "_a_name_that_is_long_enough_to_fill_the_whole_of_a_window_by_itself_",
]

fn disguised(facts: Str, stem: Str, gap: Str) -> Text {
  var text = facts.replace("v", stem).replace("\n", "{gap}# f: *p = (@q)\r\n{gap}")
  for symbol in [",", "(", ")", "*", "&", ":", "="] {
    text = text.replace(symbol, gap + symbol + gap)
  }

  text
}

test "odd names, spacing and comments change nothing else" (seed: u32, order: u32, choice: u8)
    with scenarios {
  source = model.random_model(seed, 200)
  (stem, gap) = (odd_stems[choice % 5], ["", " ", "\t"][choice % 3])
  (odd, reordered) =
    (disguised(source.file(0), stem, gap), disguised(source.file(order), stem, gap))
  with_tool(() => {
    found = run_command("points-to -", input: odd).stdout.replace(stem, "v")
    expected = run_command("points-to -", input: source.file(0)).stdout
    expect found.lines().sorted() == expected.lines().sorted()
    expect answer_without_line_numbers("calls -", reordered)
      == answer_without_line_numbers("calls -", odd)
  })
}
