// Named fields, and asking who writes one.
import server/scenarios { run_command }
import ../main { printed, refused, with_tool }

const settings = """
  fn main()
  main: @c = new Config
  fn set_timeout()
  set_timeout: @c->timeout = 30
  set_timeout: @c->dirty = 1
  fn rename()
  rename: @c->path = 0
  fn wipe()
  wipe: *@c = 0
  fn show()
  show: t = @c->timeout
  show: s = @c->size
  """

test "a field's writers are those that store to it or by *" with scenarios {
  expected = """
    2 functions may change Config.timeout

    set_timeout
      1. @c -> Config                          by line 2: main: @c = new Config
      So it may change Config.timeout at line 4: set_timeout: @c->timeout = 30

    wipe
      1. @c -> Config                          by line 2: main: @c = new Config
      So it may change Config.timeout at line 9: wipe: *@c = 0
    """
  with_tool(() => {
    expect run_command("writers - Config.timeout", input: settings) == printed(expected)
  })
}

test "a store to any field changes its object" with scenarios {
  expected = """
    3 functions may change Config

    rename
      1. @c -> Config                          by line 2: main: @c = new Config
      So it may change Config at line 7: rename: @c->path = 0

    set_timeout
      1. @c -> Config                          by line 2: main: @c = new Config
      So it may change Config at line 5: set_timeout: @c->dirty = 1
      And at line 4: set_timeout: @c->timeout = 30

    wipe
      1. @c -> Config                          by line 2: main: @c = new Config
      So it may change Config at line 9: wipe: *@c = 0
    """
  with_tool(() => {
    expect run_command("writers - Config", input: settings) == printed(expected)
  })
}

test "a field that no fact names is refused" with scenarios {
  field = each("tiemout", "", "timeout.dirty", "timeout.", "Config", "wipe", "t")
  with_tool(() => {
    expect run_command("writers - Config.{field}", input: settings)
      == refused(1, "Config.{field}: no fact loads or stores a field named \"{field}\"")
    expect run_command("writers - Confg.timeout", input: settings)
      == refused(1, "no fact allocates Confg")
  })
}

test "a field may be named only in another part of the program" with scenarios {
  facts = "fn f()\nf: p = new Box\nf: p->size = 0\nfn g()\ng: p = new Crate\ng: n = p->count\n"
  expected = """
    1 function may change Box.count

    f
      1. f.p -> Box                            by line 2: f: p = new Box
      So it may change Box.count at line 7: f: *p = 0
    """
  with_tool(() => {
    expect run_command("writers - Box.count", input: facts)
      == printed("0 functions may change Box.count")
    expect run_command("writers - Box.count", input: "{facts}f: *p = 0") == printed(expected)
    expect run_command("points-to -", input: "fn f()\nf: p = new Box\nf: q = p->a->b\n")
      == refused(1, "line 3: expected the end of the line at column 12")
  })
}

test "each object keeps its fields apart" with scenarios {
  facts = """
    fn main()
    main: app = new App
    main: c = new Config
    main: l = new Log
    main: u = new Unknown
    main: app->log = l
    main: app -> config = c
    main: *app = u
    main: x = app->config
    main: y = app->other
    main: z = *app
    main: c->log = app
    main: w = c->log
    main: v = l->log
    """
  expected = """
    *App -> Unknown
    *App.config -> Config
    *App.log -> Log
    *Config.log -> App
    main.app -> App
    main.c -> Config
    main.l -> Log
    main.u -> Unknown
    main.w -> App
    main.x -> Config Unknown
    main.y -> Unknown
    main.z -> Config Log Unknown
    """
  with_tool(() => {
    expect run_command("points-to -", input: facts) == printed(expected)
  })
}

test "a call through a field reaches only what was stored there" with scenarios {
  facts = """
    fn main()
    main: t = new Timer
    main: a = &tick
    main: b = &stop
    main: t->fn = a
    main: t->new = b
    main: run(t)
    fn tick()
    fn stop()
    fn run(t)
    run: f = t->fn
    run: (*f)()
    run: g = *t
    run: (*g)()
    run: f->next = f
    run: h = f->next
    run: (*h)()
    """
  expected = """
    line 12: run: (*f)() -> tick()
    line 14: run: (*g)() -> stop() tick()
    line 17: run: (*h)() -> nothing
    """
  with_tool(() => {
    expect run_command("calls -", input: facts) == printed(expected)
  })
}

test "a load's step cites the field that its target was stored in" with scenarios {
  (store, cited, load) = each(
    ("app->config", "*App.config", "app->config"),
    ("app->config", "*App.config", "*app"),
    ("*app", "*App", "app->config"),
  )

  facts = "fn f()\nf: app = new App\nf: c = new Config\nf: {store} = c\nf: x = {load}\nf: x->n = 0"
  expected = """
    1 function may change Config.n

    f
      1. f.c -> Config                         by line 3: f: c = new Config
      2. f.app -> App                          by line 2: f: app = new App
      3. {"{cited} -> Config".pad_end(37)} by 1, 2 and line 4: f: {store} = c
      4. f.x -> Config                         by 3, 2 and line 5: f: x = {load}
      So it may change Config.n at line 6: f: x->n = 0
    """
  with_tool(() => {
    expect run_command("writers - Config.n", input: facts) == printed(expected)
  })
}
