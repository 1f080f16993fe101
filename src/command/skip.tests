// The option --skip.
import server/scenarios { run_command, write_file }
import ../main { answer_without_line_numbers, f_changes_box, printed, refused, with_tool }
import ../model

// ## What is shown

const cluttered = """
  fn main()
  main: @c = new Config
  fn test_b()
  test_b: *@c = 0
  test_b: @c->path = 0
  fn test_a()
  test_a: @c->path = 0
  fn test_read()
  test_read: t = @c->timeout
  fn latest_value()
  latest_value: @c->timeout = 1
  fn Test_old()
  Test_old: @c->path = 1
  fn debug()
  debug: @c->dirty = 1
  """

test "a skipped writer is counted and named, but has no block" with scenarios {
  skips = each(
    "--skip test_ --skip debug --skip test_a",
    "--skip test_a --skip debug --skip test_ --skip debug",
  )

  expected = """
    5 functions may change Config

    Test_old
      1. @c -> Config                          by line 2: main: @c = new Config
      So it may change Config at line 13: Test_old: @c->path = 1

    latest_value
      1. @c -> Config                          by line 2: main: @c = new Config
      So it may change Config at line 11: latest_value: @c->timeout = 1

    Skipped: debug test_a test_b
    """
  with_tool(() => {
    expect run_command("writers - Config {skips}", input: cluttered) == printed(expected)
  })
}

test "--skip works for a field, and may stand wherever --threads may" with scenarios {
  command = each(
    "writers --skip debug - Config.timeout --skip test_",
    "--skip debug writers - --skip=test_ Config.timeout",
    "--skip test_ -j 2 --skip debug writers - Config.timeout",
  )

  expected = """
    2 functions may change Config.timeout

    latest_value
      1. @c -> Config                          by line 2: main: @c = new Config
      So it may change Config.timeout at line 11: latest_value: @c->timeout = 1

    Skipped: test_b
    """
  with_tool(() => {
    expect run_command(command, input: cluttered) == printed(expected)
  })
}

const two_parts = """
  fn f()
  f: p = new Box
  f: *p = 0
  fn test_other()
  test_other: q = new Crate
  test_other: *q = 0
  """

test "--skip may match none of the writers, or all of them" with scenarios {
  with_tool(() => {
    expect run_command("writers - Box --skip test_", input: two_parts) == printed(f_changes_box)
    expect run_command("writers - Crate --skip test_", input: two_parts)
      == printed("1 function may change Crate\n\nSkipped: test_other")
  })
}

// ## Prefixes that are refused

test "an empty prefix is a wrong option, and so is --skip with another command" with scenarios {
  command = each(
    "writers - Box --skip ''",
    "writers - Box --skip test_ --skip=",
    "writers - Box --skip",
    "calls - --skip test_",
    "--skip test_ points-to -",
  )

  with_tool(() => {
    outcome = run_command(command, input: each(two_parts, "not a fact"))
    expect outcome.exit_code == 2 and outcome.stdout.is_empty()
    expect outcome.stderr.contains("--skip")
  })
}

test "the help has --skip" with scenarios {
  with_tool(() => {
    expect run_command(each("--help", "writers --help")).stdout.contains("--skip PREFIX")
  })
}

test "a prefix that no function begins with is refused" with scenarios {
  prefix = each("tset_", "Test_", "other", "test_other2", "Crate", "q", "fn", "é")
  with_tool(() => {
    expect run_command("writers - Box --skip test_ --skip {prefix}", input: two_parts)
      == refused(1, "--skip: no function's name begins with \"{prefix}\"")
  })
}

test "all the prefixes that match no function are named, whatever their order" with scenarios {
  skips = each("--skip a --skip f --skip b", "--skip b --skip a --skip b")
  with_tool(() => {
    expect run_command("writers - Box {skips}", input: two_parts)
      == refused(1, "--skip: no function's name begins with \"a\" or \"b\"")
  })
}

test "a prefix may match only a declaration, in a later piece of the file" with scenarios {
  with_tool(() => {
    write_file("facts", "{two_parts}\n{"#".repeat(300_000)}\nfn unused()")
    expect run_command("writers facts Box --skip unused") == run_command("writers facts Box")
  })
}

test "mistakes in the facts, the object or the field come before a prefix's" with scenarios {
  with_tool(() => {
    expect run_command("writers - Box --skip g", input: "{two_parts}\nf: g()")
      == refused(1, "line 7: no fn line declares g")
    expect run_command("writers - Bax --skip g", input: two_parts)
      == refused(1, "no fact allocates Bax")
    expect run_command("writers - Box.a --skip g", input: two_parts)
      == refused(1, "Box.a: no fact loads or stores a field named \"a\"")
  })
}

// ## Chains

const setter = """
  fn main()
  main: c = new Config
  main: reload(c)
  fn reload(c)
  reload: set_timeout(c, 30)
  fn set_timeout(c, n)
  set_timeout: c->timeout = n
  fn test_timeout()
  test_timeout: c = new Config
  test_timeout: c->timeout = 1
  test_timeout: set_timeout(c, 5)
  """

test "a chain goes round a skipped function" with scenarios {
  expected = """
    2 functions may change Config.timeout

    set_timeout
      1. main.c -> Config                      by line 2: main: c = new Config
      2. reload.c -> Config                    by 1 and line 3: main: reload(c)
      3. set_timeout.c -> Config               by 2 and line 5: reload: set_timeout(c, 30)
      So it may change Config.timeout at line 7: set_timeout: c->timeout = n

    Skipped: test_timeout
    """
  with_tool(() => {
    expect run_command("writers - Config.timeout --skip test_", input: setter) == printed(expected)
  })
}

test "a writer that only a skipped function leads to is still listed and explained" with scenarios {
  facts = "{setter}\nfn wipe(c)\nwipe: *c = 0\ntest_timeout: wipe(c)"
  expected = """
    3 functions may change Config.timeout

    set_timeout
      1. main.c -> Config                      by line 2: main: c = new Config
      2. reload.c -> Config                    by 1 and line 3: main: reload(c)
      3. set_timeout.c -> Config               by 2 and line 5: reload: set_timeout(c, 30)
      So it may change Config.timeout at line 7: set_timeout: c->timeout = n

    wipe
      1. test_timeout.c -> Config              by line 9: test_timeout: c = new Config
      2. wipe.c -> Config                      by 1 and line 14: test_timeout: wipe(c)
      So it may change Config.timeout at line 13: wipe: *c = 0

    Skipped: test_timeout
    """
  with_tool(() => {
    expect run_command("writers - Config.timeout --skip test_", input: facts) == printed(expected)
  })
}

test "a chain is for the first store that needs no skipped line" with scenarios {
  facts = """
    fn f(a, b)
    f: *a = 0
    f: *a = 1
    f: *c = 0
    f: *c = 1
    f: c = new Box
    fn test()
    test: p = new Box
    test: f(p)
    """
  expected = """
    1 function may change Box

    f
      1. f.c -> Box                            by line 6: f: c = new Box
      So it may change Box at line 4: f: *c = 0
      And at line 2: f: *a = 0
      And at line 3: f: *a = 1
      And at line 5: f: *c = 1
    """
  with_tool(() => {
    expect run_command("writers - Box --skip test", input: facts) == printed(expected)
  })
}

test "a writer's own object gets the chain, and one from a skipped function is an And at"
    with scenarios {
  facts = """
    fn test_reset()
    test_reset: c = new Config
    test_reset: reset(c)
    test_reset: load(c)
    fn reset(c)
    reset: *c = 0
    fn load(a)
    load: a->path = 0
    load: own = new Config
    load: own->size = 0
    """
  expected = """
    2 functions may change Config

    load
      1. load.own -> Config                    by line 9: load: own = new Config
      So it may change Config at line 10: load: own->size = 0
      And at line 8: load: a->path = 0

    reset
      1. test_reset.c -> Config                by line 2: test_reset: c = new Config
      2. reset.c -> Config                     by 1 and line 3: test_reset: reset(c)
      So it may change Config at line 6: reset: *c = 0
    """
  with_tool(() => {
    expect run_command("writers - Config --skip test_", input: facts) == printed(expected)
  })
}

// Returns the facts that a block cites, in order.
fn cited_in(block: Str) -> List<Text> {
  block.lines().filter_map(line => (try line.cut_text("line ").1).cut(' ').1.map(fact => "{fact}"))
}

fn stores_in(block: Str) -> List<Text> {
  cited_in(block.cut_text("So it may").1 else panic("each block has a store")).sorted()
}

test "--skip loses no writer or store, and a skipped line is cited only where the model needs one" (
  seed: u32,
  choices: (u8, u8),
  size: u8,
  has_fields: Bool,
) with scenarios {
  var source = model.random_model(seed, 60 + size)
  if has_fields { source = source.with_fields(seed) }
  source.rules.push(("f0", :allocate("v0", "o0")))
  field = source.fields().keys().get(seed % 3) else ""
  command = if field == "" { "writers - o0" } else { "writers - o0.{field}" }

  (a, b) = ("f{choices.0 % source.parameters.size}", "f{choices.1 % source.parameters.size}")
  all = source.writers(source.solve(), "o0", field)
  skipped = all.filter(name => name.starts_with(a) or name.starts_with(b))
  rest = source.without([a, b])
  clear = rest.writers(rest.solve(), "o0", field)
  with_tool(() => {
    plain = run_command(command, input: source.file(0)).stdout
      .trim()
      .split_text("\n\n")
      .map(part => "{part}")
    answer = run_command("{command} --skip {a} --skip {b}", input: source.file(0)).stdout
    var parts = answer.trim().split_text("\n\n").map(part => "{part}")
    expect parts.remove(0) == plain[0]
    if not skipped.is_empty() { expect parts.pop() == "Skipped: {skipped.join(" ")}" }

    expect parts.map(block => "{block.cut('\n').0}") == all.filter(name => not skipped.has(name))
    for block in parts {
      name = "{block.cut('\n').0}"
      expect stores_in(block) == stores_in(plain[1 + (all.find(name) else panic("it's a writer"))])
      expect cited_in(block).any(fact => fact.starts_with(a) or fact.starts_with(b))
        != clear.has(name)
    }

    expect answer_without_line_numbers(
      "{command} --skip {b} --skip {a} --skip {b} -j 3",
      source.file(seed),
    ) == answer_without_line_numbers("{command} --skip {a} --skip {b} -j 1", source.file(0))
  })
}
