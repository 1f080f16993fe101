// These tests run the real main on a simulated machine.
import sim
import server/scenarios { CommandResult, main_host, run_command, start_command, write_file }
import ./model

const bank: Str = embed "../examples/bank.facts"
const digits = ascii_set("0123456789")

fn with_tool(scene: fn()) {
  scenarios.run(main, autostart: false, files: [("bank", bank)], scene)
}

fn printed(lines: Str) -> CommandResult { CommandResult { stdout: "{lines}\n" } }

fn refused(exit_code: u8, message: Str) -> CommandResult {
  CommandResult { exit_code, stderr: "whocan: {message}\n" }
}

test "writers explains each function that may change the object" with scenarios {
  expected = """
    2 functions may change Savings

    charge_fee
      1. main.savings -> Savings               by line 3: main: savings = new Savings
      2. month_end.account -> Savings          by 1 and line 9: main: month_end(savings)
      3. main.hook -> charge_fee()             by line 7: main: hook = &charge_fee
      4. register.callback -> charge_fee()     by 3 and line 8: main: register(hook)
      5. @hooks -> HookTable                   by line 17: register: @hooks = new HookTable
      6. *HookTable -> charge_fee()            by 4, 5 and line 18: register: *@hooks = callback
      7. month_end.hook -> charge_fee()        by 6, 5 and line 21: month_end: hook = *@hooks
      8. charge_fee.account -> Savings         by 2, 7 and line 22: month_end: (*hook)(account)
      So it may change Savings at line 25: charge_fee: *account = 5

    deposit
      1. main.savings -> Savings               by line 3: main: savings = new Savings
      2. deposit.account -> Savings            by 1 and line 6: main: deposit(savings, 100)
      So it may change Savings at line 14: deposit: *account = amount
    """
  with_tool(() => {
    expect run_command("writers bank Savings") == printed(expected)
    expect run_command("writers bank Rates") == printed("0 functions may change Rates")
  })
}

test "a writer's other stores are listed" with scenarios {
  expected = """
    1 function may change Box

    f
      1. f.p -> Box                            by line 2: f: p = new Box
      So it may change Box at line 3: f: *p = 1
      And at line 4: f: *p = 2
    """
  facts = "fn f()\nf: p = new Box\nf: *p = 1\nf: *p = 2\nf: *q = p"
  with_tool(() => {
    expect run_command("writers - Box", input: facts) == printed(expected)
  })
}

fn answer_without_line_numbers(command: Str, facts: Str) -> List<Text> {
  outcome = run_command(command, input: facts)
  expect outcome.exit_code == 0
  outcome.stdout.split_text("line ").map(part => "{part[part.skip(0, digits)..]}")
}

test "no answer or chain depends on the order of the facts or the number of threads" (
  seed: u32,
  order: u32,
  more_threads: u8,
  has_fields: Bool,
) with scenarios {
  var source = model.random_model(seed, 200)
  if has_fields { source = source.with_fields(seed) }
  source.rules.push(("f0", :allocate("v0", "o0")))
  with_tool(() => {
    for command in ["writers - o0", "points-to -", "calls -"] {
      expect answer_without_line_numbers("{command} -j {2 + more_threads % 7}", source.file(order))
        == answer_without_line_numbers("{command} -j 1", source.file(0))
    }
  })
}

// Each stands in for the v of the model's variables. The long ones take lines past the quick
// readings' windows, so that they differ only far from their start.
const odd_stems = [
  "$", "x@", "return$", "_an_old_and_rather_long_Name_",
  "_a_name_that_is_long_enough_to_fill_the_whole_of_a_window_by_itself_",
]

fn disguised(facts: Str, stem: Str, gap: Str) -> Text {
  var text = facts.replace("v", stem).replace("\n", "{gap}# f: *p = (@q)\r\n{gap}")
  for symbol in [",", "(", ")", "*", "&", ":", "="] {
    text = text.replace(symbol, gap + symbol + gap)
  }

  text
}

test "odd names, spacing and comments change nothing else" (seed: u32, order: u32, choice: u8)
    with scenarios {
  source = model.random_model(seed, 200)
  (stem, gap) = (odd_stems[choice % 5], ["", " ", "\t"][choice % 3])
  (odd, reordered) =
    (disguised(source.file(0), stem, gap), disguised(source.file(order), stem, gap))
  with_tool(() => {
    found = run_command("points-to -", input: odd).stdout.replace(stem, "v")
    expected = run_command("points-to -", input: source.file(0)).stdout
    expect found.lines().sorted() == expected.lines().sorted()
    expect answer_without_line_numbers("calls -", reordered)
      == answer_without_line_numbers("calls -", odd)
  })
}

test "points-to lists each reference that may point to something" with scenarios {
  expected = """
    *HookTable -> charge_fee()
    @hooks -> HookTable
    charge_fee.account -> Savings
    deposit.account -> Savings
    main.hook -> charge_fee()
    main.log -> Log
    main.rates -> Rates
    main.savings -> Savings
    main.spare -> wipe()
    month_end.account -> Savings
    month_end.hook -> charge_fee()
    register.callback -> charge_fee()
    wipe.anything -> Log
    """
  with_tool(() => {
    expect run_command("points-to bank") == printed(expected)
    expect run_command("--threads 3 points-to -", input: bank) == printed(expected)
    expect run_command("points-to -", input: "") == CommandResult {}
  })
}

test "calls lists only the functions that reach each call's reference" with scenarios {
  with_tool(() => {
    expect run_command("calls bank")
      == printed("line 22: month_end: (*hook)(account) -> charge_fee()")
    expect run_command("calls -", input: "fn f()\nf: p = new Box\nf: q = &f\nf: (*p)()")
      == printed("line 4: f: (*p)() -> nothing")
  })
}

test "each mistake has its message and exit code" with scenarios {
  with_tool(() => {
    expect run_command("calls -", input: "fn f()\nf: p.next = q")
      == refused(1, "line 2: expected '=' at column 5")
    expect run_command("writers bank Saving") == refused(1, "no fact allocates Saving")
    write_file("binary", [u8(255)])
    expect run_command("calls binary") == refused(1, "line 1: expected a name at column 1")
    expect run_command("calls x") == refused(2, "\"x\": no such file or folder")
    expect run_command("calls bank --threads 0").exit_code == 2
    expect run_command("calls bank --threads 257").exit_code == 2
    expect run_command("--help").stdout.contains("usage")
  })
}

test "a reader that goes away ends the tool with 141" with scenarios {
  with_tool(() => {
    process = start_command("points-to bank")
    process.close_output()
    expect process.wait_for_exit(1m) == 141
  })
}

test "a comment doesn't hide the facts after a lone CR" with scenarios {
  with_tool(() => {
    expect run_command("writers - Box", input: "fn f()\nf: p = new Box # é\rf: *p = 0\n")
      == refused(1, "line 2: expected LF after the CR at column 19")
    expect run_command("calls -", input: bank.replace("\n", "\r")).exit_code == 1
  })
}

// Does what an editor's safe save does. Whoever has the old file open can still read all of it.
fn replace_facts(contents: Str) {
  write_file("newer", contents)
  main_host().edit_disk(disk => {
    with Fs = edit disk { expect Fs.rename(:path("newer"), :path("facts")) is :done }
  })
}

test "a large file that's replaced by a longer one isn't cut short" with scenarios {
  start = "fn f()\nf: p = new Box\n{"#".repeat(300_000)}"
  with_tool(() => {
    write_file("facts", "{start}\nf: *p = 0\n")
    (outcome, _) = sim.pause_at_file_operation(
      each(1..=6),
      1m,
      () => run_command("writers facts Box"),
      _ => replace_facts("{start} and some more words\nf: *p = 0\n"),
    )

    expect outcome.stdout.starts_with("1 function may change Box")
  })
}

// It has a writer only if its start and its end are read from the same version.
fn version(pointer: Str, padding: Int) -> Text {
  "fn f()\nf: {pointer} = new Box\n{"#".repeat(padding)}\nf: *{pointer} = 0\n"
}

test "whenever a file changes, the answer is for one whole version, or there's none"
    with scenarios {
  set_time_limit(120s)
  (size, growth, is_in_place) = (each(5000, 270_000), each(-9, 0, 20), each(false, true))
  operation = each(1..=16)
  with_tool(() => {
    write_file("facts", version("p", size))
    newer = version("q", size + growth)
    (outcome, change) = sim.pause_at_file_operation(
      operation,
      1m,
      () => run_command("writers facts Box"),
      _ => if is_in_place { write_file("facts", newer) } else { replace_facts(newer) },
    )

    if operation == 16 { expect change is none }  // So no operation was left out.
    if is_in_place and outcome.exit_code == 2 and outcome.stdout.is_empty() { return }
    expect outcome.exit_code == 0 and outcome.stdout.starts_with("1 function may change Box")
  })
}

const mark = "\u{feff}"

test "a byte-order mark at the start is ignored" with scenarios {
  expected = """
    1 function may change Box

    f
      1. f.p -> Box                            by line 2: f: p = new Box
      So it may change Box at line 3: f: *p = 0
    """
  with_tool(() => {
    expect run_command("writers - Box", input: "{mark}fn f()\nf: p = new Box\nf: *p = 0\n")
      == printed(expected)
    write_file("a.facts", "{mark}# saved on Windows\r\nfn f()\r\nf: p = &f\r\nf: (*p)()\r\n")
    expect run_command("calls a.facts") == printed("line 4: f: (*p)() -> f()")
    expect run_command("calls -", input: mark) == CommandResult {}
    expect run_command("calls -", input: "{mark}f: p.next = q")
      == refused(1, "line 1: expected '=' at column 5")
  })
}

test "a byte-order mark excuses no mistake, and a later one outside a comment is refused"
    with scenarios {
  with_tool(() => {
    expect run_command("writers - Box", input: "{mark}fn f()\nf: p = new Box\n{mark}f: *p = 0\n")
      == refused(1, "line 3: expected a name at column 1")
    expect run_command("calls -", input: "{mark}{mark}fn f()")
      == refused(1, "line 1: expected a name at column 1")
    expect run_command("writers - Box", input: "{mark}# old Mac\rfn f()\rf: p = new Box\r")
      == refused(1, "line 1: expected LF after the CR at column 10")
  })
}

// Each ? becomes an é in Latin-1, which isn't UTF-8.
fn latin1(text: Str) -> List<u8> {
  text.bytes.map(byte => if byte == '?' { 0xe9 } else { byte })
}

test "a byte that isn't UTF-8 is allowed in a comment, and is a mistake elsewhere" with scenarios {
  expected = """
    1 function may change Box

    f
      1. f.p -> Box                            by line 2: f: p = new Box
      So it may change Box at line 3: f: *p = 0
    """
  with_tool(() => {
    expect run_command("writers - Box", input: latin1("fn f()\nf: p = new Box # caf?\nf: *p = 0"))
      == printed(expected)
    expect run_command("writers - Box", input: latin1("fn f()\nf: p = new Box\nf: *p? = 0"))
      == refused(1, "line 3: expected '=' at column 6")
    expect run_command("writers - Box", input: latin1("fn f()\nf: p = new Box # ?\rf: *p = 0"))
      == refused(1, "line 2: expected LF after the CR at column 19")
  })
}

// Any one or more bytes from 0x80 up, which may be whole characters, parts of them or neither.
fn strays(first: u8, rest: [u8]) -> List<u8> { ([first] + rest).map(byte => byte | 0x80) }

test "whatever bytes are in comments, no fact is hidden or moved" (
  seed: u32,
  first: u8,
  rest: List<u8>,
) with scenarios {
  facts = model.random_model(seed).file(seed)
  commented = facts.bytes.replace("\n", concat(["#", strays(first, rest), "\n"]))
  with_tool(() => {
    for command in ["writers - o0", "points-to -", "calls -"] {
      expect run_command(command, input: commented) == run_command(command, input: facts)
    }
  })
}

test "bytes from 0x80 up anywhere in a fact are refused with their line and column" (
  position: u8,
  first: u8,
  rest: List<u8>,
) with scenarios {
  fact = "f: r = (*p)(a, 1)"
  at = position % (fact.size + 1)
  facts =
    concat(["fn f() #", strays(first, rest), "\n", fact[..at], strays(first, rest), fact[at..]])
  with_tool(() => {
    outcome = run_command("calls -", input: facts)
    expect outcome.exit_code == 1 and outcome.stdout.is_empty()
    expect outcome.stderr.starts_with("whocan: line 2: ")
    expect outcome.stderr.ends_with(" at column {at + 1}\n")
  })
}

const tree = """
  fn main()
  main: root = new Root
  main: left = new Left
  main: right = new Right
  main: leaf = new Leaf
  main: *root = left
  main: *root = right
  main: *left = leaf
  """

test "a walker points to what it can reach from where it starts" with scenarios {
  facts = """
    {tree}
    fn all(p)
    main: all(root)
    all: q = *p
    all: p = q
    fn own(p)
    main: own(root)
    own: p = new Spare
    own: p = *p
    fn part(p)
    main: part(left)
    part: q = *p
    part: part(q)
    """
  expected = """
    *Left -> Leaf
    *Root -> Left Right
    all.p -> Leaf Left Right Root
    all.q -> Leaf Left Right
    main.leaf -> Leaf
    main.left -> Left
    main.right -> Right
    main.root -> Root
    own.p -> Leaf Left Right Root Spare
    part.p -> Leaf Left
    part.q -> Leaf
    """
  with_tool(() => {
    expect run_command("points-to -", input: facts) == printed(expected)
  })
}

test "walkers that only write below their start don't change it" with scenarios {
  var facts = "{tree}"
  for n in 0..each(1, 20) {
    facts.add("\nfn clear{n}(p)\nmain: clear{n}(root)")
    facts.add("\nclear{n}: q = *p\nclear{n}: *q = 0\nclear{n}: clear{n}(q)")
  }

  expected = """
    1 function may change Root

    main
      1. main.root -> Root                     by line 2: main: root = new Root
      So it may change Root at line 6: main: *root = left
      And at line 7: main: *root = right
    """
  with_tool(() => {
    expect run_command("writers - Root", input: facts) == printed(expected)
  })
}

test "a walker calls only the functions below its start" with scenarios {
  facts = """
    {tree}
    fn hook()
    main: h = &hook
    main: *leaf = h
    fn a(p)
    main: a(root)
    a: p = *p
    a: (*p)()
    fn b(p)
    main: b(right)
    b: p = *p
    b: (*p)()
    """
  with_tool(() => {
    expect run_command("calls -", input: facts)
      == printed("line 15: a: (*p)() -> hook()\nline 19: b: (*p)() -> nothing")
  })
}

const settings = """
  fn main()
  main: @c = new Config
  fn set_timeout()
  set_timeout: @c->timeout = 30
  set_timeout: @c->dirty = 1
  fn rename()
  rename: @c->path = 0
  fn wipe()
  wipe: *@c = 0
  fn show()
  show: t = @c->timeout
  show: s = @c->size
  """

test "a field's writers are those that store to it or by *" with scenarios {
  expected = """
    2 functions may change Config.timeout

    set_timeout
      1. @c -> Config                          by line 2: main: @c = new Config
      So it may change Config.timeout at line 4: set_timeout: @c->timeout = 30

    wipe
      1. @c -> Config                          by line 2: main: @c = new Config
      So it may change Config.timeout at line 9: wipe: *@c = 0
    """
  with_tool(() => {
    expect run_command("writers - Config.timeout", input: settings) == printed(expected)
  })
}

test "a store to any field changes its object" with scenarios {
  expected = """
    3 functions may change Config

    rename
      1. @c -> Config                          by line 2: main: @c = new Config
      So it may change Config at line 7: rename: @c->path = 0

    set_timeout
      1. @c -> Config                          by line 2: main: @c = new Config
      So it may change Config at line 5: set_timeout: @c->dirty = 1
      And at line 4: set_timeout: @c->timeout = 30

    wipe
      1. @c -> Config                          by line 2: main: @c = new Config
      So it may change Config at line 9: wipe: *@c = 0
    """
  with_tool(() => {
    expect run_command("writers - Config", input: settings) == printed(expected)
  })
}

test "a field that no fact names is refused" with scenarios {
  field = each("tiemout", "", "timeout.dirty", "timeout.", "Config", "wipe", "t")
  with_tool(() => {
    expect run_command("writers - Config.{field}", input: settings)
      == refused(1, "Config.{field}: no fact loads or stores a field named \"{field}\"")
    expect run_command("writers - Confg.timeout", input: settings)
      == refused(1, "no fact allocates Confg")
  })
}

test "a field may be named only in another part of the program" with scenarios {
  facts = "fn f()\nf: p = new Box\nf: p->size = 0\nfn g()\ng: p = new Crate\ng: n = p->count\n"
  expected = """
    1 function may change Box.count

    f
      1. f.p -> Box                            by line 2: f: p = new Box
      So it may change Box.count at line 7: f: *p = 0
    """
  with_tool(() => {
    expect run_command("writers - Box.count", input: facts)
      == printed("0 functions may change Box.count")
    expect run_command("writers - Box.count", input: "{facts}f: *p = 0") == printed(expected)
    expect run_command("points-to -", input: "fn f()\nf: p = new Box\nf: q = p->a->b\n")
      == refused(1, "line 3: expected the end of the line at column 12")
  })
}

test "each object keeps its fields apart" with scenarios {
  facts = """
    fn main()
    main: app = new App
    main: c = new Config
    main: l = new Log
    main: u = new Unknown
    main: app->log = l
    main: app -> config = c
    main: *app = u
    main: x = app->config
    main: y = app->other
    main: z = *app
    main: c->log = app
    main: w = c->log
    main: v = l->log
    """
  expected = """
    *App -> Unknown
    *App.config -> Config
    *App.log -> Log
    *Config.log -> App
    main.app -> App
    main.c -> Config
    main.l -> Log
    main.u -> Unknown
    main.w -> App
    main.x -> Config Unknown
    main.y -> Unknown
    main.z -> Config Log Unknown
    """
  with_tool(() => {
    expect run_command("points-to -", input: facts) == printed(expected)
  })
}

test "a call through a field reaches only what was stored there" with scenarios {
  facts = """
    fn main()
    main: t = new Timer
    main: a = &tick
    main: b = &stop
    main: t->fn = a
    main: t->new = b
    main: run(t)
    fn tick()
    fn stop()
    fn run(t)
    run: f = t->fn
    run: (*f)()
    run: g = *t
    run: (*g)()
    run: f->next = f
    run: h = f->next
    run: (*h)()
    """
  expected = """
    line 12: run: (*f)() -> tick()
    line 14: run: (*g)() -> stop() tick()
    line 17: run: (*h)() -> nothing
    """
  with_tool(() => {
    expect run_command("calls -", input: facts) == printed(expected)
  })
}

test "a walk by one field leaves the others alone" with scenarios {
  facts = """
    fn main()
    main: a = new A
    main: b = new B
    main: c = new C
    main: d = new Data
    main: e = new Extra
    main: a->next = b
    main: b->next = c
    main: b->data = d
    main: d->next = e
    main: along(a)
    main: everywhere(a)
    fn along(p)
    along: p = p->next
    along: d = p->data
    fn everywhere(p)
    everywhere: p = *p
    """
  expected = """
    *A.next -> B
    *B.data -> Data
    *B.next -> C
    *Data.next -> Extra
    along.d -> Data
    along.p -> A B C
    everywhere.p -> A B C Data Extra
    main.a -> A
    main.b -> B
    main.c -> C
    main.d -> Data
    main.e -> Extra
    """
  with_tool(() => {
    expect run_command("points-to -", input: facts) == printed(expected)
  })
}

test "a load's step cites the field that its target was stored in" with scenarios {
  (store, cited, load) = each(
    ("app->config", "*App.config", "app->config"),
    ("app->config", "*App.config", "*app"),
    ("*app", "*App", "app->config"),
  )

  facts = "fn f()\nf: app = new App\nf: c = new Config\nf: {store} = c\nf: x = {load}\nf: x->n = 0"
  expected = """
    1 function may change Config.n

    f
      1. f.c -> Config                         by line 3: f: c = new Config
      2. f.app -> App                          by line 2: f: app = new App
      3. {"{cited} -> Config".pad_end(37)} by 1, 2 and line 4: f: {store} = c
      4. f.x -> Config                         by 3, 2 and line 5: f: x = {load}
      So it may change Config.n at line 6: f: x->n = 0
    """
  with_tool(() => {
    expect run_command("writers - Config.n", input: facts) == printed(expected)
  })
}

const cluttered = """
  fn main()
  main: @c = new Config
  fn test_b()
  test_b: *@c = 0
  test_b: @c->path = 0
  fn test_a()
  test_a: @c->path = 0
  fn test_read()
  test_read: t = @c->timeout
  fn latest_value()
  latest_value: @c->timeout = 1
  fn Test_old()
  Test_old: @c->path = 1
  fn debug()
  debug: @c->dirty = 1
  """

test "a skipped writer is counted and named, but has no block" with scenarios {
  skips = each(
    "--skip test_ --skip debug --skip test_a",
    "--skip test_a --skip debug --skip test_ --skip debug",
  )

  expected = """
    5 functions may change Config

    Test_old
      1. @c -> Config                          by line 2: main: @c = new Config
      So it may change Config at line 13: Test_old: @c->path = 1

    latest_value
      1. @c -> Config                          by line 2: main: @c = new Config
      So it may change Config at line 11: latest_value: @c->timeout = 1

    Skipped: debug test_a test_b
    """
  with_tool(() => {
    expect run_command("writers - Config {skips}", input: cluttered) == printed(expected)
  })
}

test "--skip works for a field, and may stand wherever --threads may" with scenarios {
  command = each(
    "writers --skip debug - Config.timeout --skip test_",
    "--skip debug writers - --skip=test_ Config.timeout",
    "--skip test_ -j 2 --skip debug writers - Config.timeout",
  )

  expected = """
    2 functions may change Config.timeout

    latest_value
      1. @c -> Config                          by line 2: main: @c = new Config
      So it may change Config.timeout at line 11: latest_value: @c->timeout = 1

    Skipped: test_b
    """
  with_tool(() => {
    expect run_command(command, input: cluttered) == printed(expected)
  })
}

const two_parts = """
  fn f()
  f: p = new Box
  f: *p = 0
  fn test_other()
  test_other: q = new Crate
  test_other: *q = 0
  """

test "--skip may match none of the writers, or all of them" with scenarios {
  expected = """
    1 function may change Box

    f
      1. f.p -> Box                            by line 2: f: p = new Box
      So it may change Box at line 3: f: *p = 0
    """
  with_tool(() => {
    expect run_command("writers - Box --skip test_", input: two_parts) == printed(expected)
    expect run_command("writers - Crate --skip test_", input: two_parts)
      == printed("1 function may change Crate\n\nSkipped: test_other")
  })
}

test "an empty prefix is a wrong option, and so is --skip with another command" with scenarios {
  command = each(
    "writers - Box --skip ''",
    "writers - Box --skip test_ --skip=",
    "writers - Box --skip",
    "calls - --skip test_",
    "--skip test_ points-to -",
  )

  with_tool(() => {
    outcome = run_command(command, input: each(two_parts, "not a fact"))
    expect outcome.exit_code == 2 and outcome.stdout.is_empty()
    expect outcome.stderr.contains("--skip")
  })
}

test "the help has --skip" with scenarios {
  with_tool(() => {
    expect run_command(each("--help", "writers --help")).stdout.contains("--skip PREFIX")
  })
}

test "a prefix that no function begins with is refused" with scenarios {
  prefix = each("tset_", "Test_", "other", "test_other2", "Crate", "q", "fn", "é")
  with_tool(() => {
    expect run_command("writers - Box --skip test_ --skip {prefix}", input: two_parts)
      == refused(1, "--skip: no function's name begins with \"{prefix}\"")
  })
}

test "all the prefixes that match no function are named, whatever their order" with scenarios {
  skips = each("--skip a --skip f --skip b", "--skip b --skip a --skip b")
  with_tool(() => {
    expect run_command("writers - Box {skips}", input: two_parts)
      == refused(1, "--skip: no function's name begins with \"a\" or \"b\"")
  })
}

test "a prefix may match only a declaration, in a later piece of the file" with scenarios {
  with_tool(() => {
    write_file("facts", "{two_parts}\n{"#".repeat(300_000)}\nfn unused()")
    expect run_command("writers facts Box --skip unused") == run_command("writers facts Box")
  })
}

test "mistakes in the facts, the object or the field come before a prefix's" with scenarios {
  with_tool(() => {
    expect run_command("writers - Box --skip g", input: "{two_parts}\nf: g()")
      == refused(1, "line 7: no fn line declares g")
    expect run_command("writers - Bax --skip g", input: two_parts)
      == refused(1, "no fact allocates Bax")
    expect run_command("writers - Box.a --skip g", input: two_parts)
      == refused(1, "Box.a: no fact loads or stores a field named \"a\"")
  })
}

const setter = """
  fn main()
  main: c = new Config
  main: reload(c)
  fn reload(c)
  reload: set_timeout(c, 30)
  fn set_timeout(c, n)
  set_timeout: c->timeout = n
  fn test_timeout()
  test_timeout: c = new Config
  test_timeout: c->timeout = 1
  test_timeout: set_timeout(c, 5)
  """

test "a chain goes round a skipped function" with scenarios {
  expected = """
    2 functions may change Config.timeout

    set_timeout
      1. main.c -> Config                      by line 2: main: c = new Config
      2. reload.c -> Config                    by 1 and line 3: main: reload(c)
      3. set_timeout.c -> Config               by 2 and line 5: reload: set_timeout(c, 30)
      So it may change Config.timeout at line 7: set_timeout: c->timeout = n

    Skipped: test_timeout
    """
  with_tool(() => {
    expect run_command("writers - Config.timeout --skip test_", input: setter) == printed(expected)
  })
}

test "a writer that only a skipped function leads to is still listed and explained" with scenarios {
  facts = "{setter}\nfn wipe(c)\nwipe: *c = 0\ntest_timeout: wipe(c)"
  expected = """
    3 functions may change Config.timeout

    set_timeout
      1. main.c -> Config                      by line 2: main: c = new Config
      2. reload.c -> Config                    by 1 and line 3: main: reload(c)
      3. set_timeout.c -> Config               by 2 and line 5: reload: set_timeout(c, 30)
      So it may change Config.timeout at line 7: set_timeout: c->timeout = n

    wipe
      1. test_timeout.c -> Config              by line 9: test_timeout: c = new Config
      2. wipe.c -> Config                      by 1 and line 14: test_timeout: wipe(c)
      So it may change Config.timeout at line 13: wipe: *c = 0

    Skipped: test_timeout
    """
  with_tool(() => {
    expect run_command("writers - Config.timeout --skip test_", input: facts) == printed(expected)
  })
}

test "a chain is for the first store that needs no skipped line" with scenarios {
  facts = """
    fn f(a, b)
    f: *a = 0
    f: *a = 1
    f: *c = 0
    f: *c = 1
    f: c = new Box
    fn test()
    test: p = new Box
    test: f(p)
    """
  expected = """
    1 function may change Box

    f
      1. f.c -> Box                            by line 6: f: c = new Box
      So it may change Box at line 4: f: *c = 0
      And at line 2: f: *a = 0
      And at line 3: f: *a = 1
      And at line 5: f: *c = 1
    """
  with_tool(() => {
    expect run_command("writers - Box --skip test", input: facts) == printed(expected)
  })
}

// Returns the facts that a block cites, in order.
fn cited_in(block: Str) -> List<Text> {
  block.lines().filter_map(line => (try line.cut_text("line ").1).cut(' ').1.map(fact => "{fact}"))
}

fn stores_in(block: Str) -> List<Text> {
  cited_in(block.cut_text("So it may").1 else panic("each block has a store")).sorted()
}

test "--skip loses no writer or store, and a skipped line is cited only where the model needs one" (
  seed: u32,
  choices: (u8, u8),
  size: u8,
  has_fields: Bool,
) with scenarios {
  var source = model.random_model(seed, 60 + size)
  if has_fields { source = source.with_fields(seed) }
  source.rules.push(("f0", :allocate("v0", "o0")))
  field = source.fields().keys().get(seed % 3) else ""
  command = if field == "" { "writers - o0" } else { "writers - o0.{field}" }

  (a, b) = ("f{choices.0 % source.parameters.size}", "f{choices.1 % source.parameters.size}")
  all = source.writers(source.solve(), "o0", field)
  skipped = all.filter(name => name.starts_with(a) or name.starts_with(b))
  rest = source.without([a, b])
  clear = rest.writers(rest.solve(), "o0", field)
  with_tool(() => {
    plain = run_command(command, input: source.file(0)).stdout
      .trim()
      .split_text("\n\n")
      .map(part => "{part}")
    answer = run_command("{command} --skip {a} --skip {b}", input: source.file(0)).stdout
    var parts = answer.trim().split_text("\n\n").map(part => "{part}")
    expect parts.remove(0) == plain[0]
    if not skipped.is_empty() { expect parts.pop() == "Skipped: {skipped.join(" ")}" }

    expect parts.map(block => "{block.cut('\n').0}") == all.filter(name => not skipped.has(name))
    for block in parts {
      name = "{block.cut('\n').0}"
      expect stores_in(block) == stores_in(plain[1 + (all.find(name) else panic("it's a writer"))])
      expect cited_in(block).any(fact => fact.starts_with(a) or fact.starts_with(b))
        != clear.has(name)
    }

    expect answer_without_line_numbers(
      "{command} --skip {b} --skip {a} --skip {b} -j 3",
      source.file(seed),
    ) == answer_without_line_numbers("{command} --skip {a} --skip {b} -j 1", source.file(0))
  })
}

test "an array that's passed on as README.md says keeps its writer" with scenarios {
  facts = """
    fn f()
    f: p = new Box
    f: strcpy(p, 0)
    f: c = p->name
    fn strcpy(d, s)
    strcpy: *d = 0
    """
  expected = """
    1 function may change Box.name

    strcpy
      1. f.p -> Box                            by line 2: f: p = new Box
      2. strcpy.d -> Box                       by 1 and line 3: f: strcpy(p, 0)
      So it may change Box.name at line 6: strcpy: *d = 0
    """
  with_tool(() => {
    expect run_command("writers - Box.name", input: facts) == printed(expected)
  })
}

test "a union whose members have one name, as README.md says, keeps its writer" with scenarios {
  facts = """
    fn f()
    f: p = new Box
    f: u = new U
    f: u->value = p
    f: q = u->value
    f: *q = 0
    """
  expected = """
    1 function may change Box

    f
      1. f.p -> Box                            by line 2: f: p = new Box
      2. f.u -> U                              by line 3: f: u = new U
      3. *U.value -> Box                       by 1, 2 and line 4: f: u->value = p
      4. f.q -> Box                            by 3, 2 and line 5: f: q = u->value
      So it may change Box at line 6: f: *q = 0
    """
  with_tool(() => {
    expect run_command("writers - Box", input: facts) == printed(expected)
  })
}

test "a struct that's allocated in three places keeps them apart" with scenarios {
  facts = """
    fn main()
    main: app = new App0
    main: app = new App1
    main: app = new App2
    main: f0(app)
    main: one = new App1
    main: s = new Spare
    main: one->m2 = s
    main: two = new App2
    main: x = two->m1
    main: y = two->m2
    fn f0(app)
    f0: o = new O0
    f0: app->m1 = o
    f0: x = app->m2
    """
  expected = """
    *App0.m1 -> O0
    *App1.m1 -> O0
    *App1.m2 -> Spare
    *App2.m1 -> O0
    f0.app -> App0 App1 App2
    f0.o -> O0
    f0.x -> Spare
    main.app -> App0 App1 App2
    main.one -> App1
    main.s -> Spare
    main.two -> App2
    main.x -> O0
    """
  with_tool(() => {
    expect run_command("points-to -", input: facts) == printed(expected)
  })
}

test "what's hung on an argument and loaded from it is passed on" with scenarios {
  facts = """
    fn main()
    main: p = new Config
    main: f0(p)
    fn f0(p)
    f0: n = new O0
    f0: *p = n
    f0: x = *p
    f0: f1(n)
    f0: f2(x)
    fn f1(p)
    f1: n = new O1
    f1: *p = n
    f1: x = *p
    f1: f2(n)
    fn f2(p)
    f2: n = new O2
    f2: *p = n
    f2: x = *p
    """
  expected = """
    *Config -> O0
    *O0 -> O1 O2
    *O1 -> O2
    f0.n -> O0
    f0.p -> Config
    f0.x -> O0
    f1.n -> O1
    f1.p -> O0
    f1.x -> O1 O2
    f2.n -> O2
    f2.p -> O0 O1
    f2.x -> O1 O2
    main.p -> Config
    """
  with_tool(() => {
    expect run_command("points-to -", input: facts) == printed(expected)
  })
}

test "memcpy lets a call through any field reach what was copied" with scenarios {
  facts = """
    fn memcpy(d, s)
    memcpy: t = *s
    memcpy: *d = t
    fn start()
    fn stop()
    fn main()
    main: a = new A
    main: b = new B
    main: c = new C
    main: f = &start
    main: g = &stop
    main: a->open = f
    main: c->close = g
    main: memcpy(b, a)
    main: x = b->close
    main: (*x)()
    main: y = a->close
    main: (*y)()
    main: z = c->close
    main: (*z)()
    """
  expected = """
    line 16: main: (*x)() -> start()
    line 18: main: (*y)() -> nothing
    line 20: main: (*z)() -> stop()
    """
  with_tool(() => {
    expect run_command("calls -", input: facts) == printed(expected)
  })
}

test "a test's own struct gets only the fields that are set below it" with scenarios {
  facts = """
    fn main()
    main: app = new App0
    main: f0(app)
    fn f0(app)
    f0: o = new O0
    f0: app->m1 = o
    f0: f1(app)
    fn f1(app)
    f1: o = new O1
    f1: app->m2 = o
    fn test_1()
    test_1: a = new Mock1
    test_1: f1(a)
    test_1: x = a->m1
    test_1: y = a->m2
    """
  expected = """
    *App0.m1 -> O0
    *App0.m2 -> O1
    *Mock1.m2 -> O1
    f0.app -> App0
    f0.o -> O0
    f1.app -> App0 Mock1
    f1.o -> O1
    main.app -> App0
    test_1.a -> Mock1
    test_1.y -> O1
    """
  with_tool(() => {
    expect run_command("points-to -", input: facts) == printed(expected)
  })
}
