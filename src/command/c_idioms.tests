// Things that C programs often do.
import server/scenarios { run_command }
import ../main { printed, with_tool }

test "an array that's passed on as README.md says keeps its writer" with scenarios {
  facts = """
    fn f()
    f: p = new Box
    f: strcpy(p, 0)
    f: c = p->name
    fn strcpy(d, s)
    strcpy: *d = 0
    """
  expected = """
    1 function may change Box.name

    strcpy
      1. f.p -> Box                            by line 2: f: p = new Box
      2. strcpy.d -> Box                       by 1 and line 3: f: strcpy(p, 0)
      So it may change Box.name at line 6: strcpy: *d = 0
    """
  with_tool(() => {
    expect run_command("writers - Box.name", input: facts) == printed(expected)
  })
}

test "a union whose members have one name, as README.md says, keeps its writer" with scenarios {
  facts = """
    fn f()
    f: p = new Box
    f: u = new U
    f: u->value = p
    f: q = u->value
    f: *q = 0
    """
  expected = """
    1 function may change Box

    f
      1. f.p -> Box                            by line 2: f: p = new Box
      2. f.u -> U                              by line 3: f: u = new U
      3. *U.value -> Box                       by 1, 2 and line 4: f: u->value = p
      4. f.q -> Box                            by 3, 2 and line 5: f: q = u->value
      So it may change Box at line 6: f: *q = 0
    """
  with_tool(() => {
    expect run_command("writers - Box", input: facts) == printed(expected)
  })
}

test "a struct that's allocated in three places keeps them apart" with scenarios {
  facts = """
    fn main()
    main: app = new App0
    main: app = new App1
    main: app = new App2
    main: f0(app)
    main: one = new App1
    main: s = new Spare
    main: one->m2 = s
    main: two = new App2
    main: x = two->m1
    main: y = two->m2
    fn f0(app)
    f0: o = new O0
    f0: app->m1 = o
    f0: x = app->m2
    """
  expected = """
    *App0.m1 -> O0
    *App1.m1 -> O0
    *App1.m2 -> Spare
    *App2.m1 -> O0
    f0.app -> App0 App1 App2
    f0.o -> O0
    f0.x -> Spare
    main.app -> App0 App1 App2
    main.one -> App1
    main.s -> Spare
    main.two -> App2
    main.x -> O0
    """
  with_tool(() => {
    expect run_command("points-to -", input: facts) == printed(expected)
  })
}

test "what's hung on an argument and loaded from it is passed on" with scenarios {
  facts = """
    fn main()
    main: p = new Config
    main: f0(p)
    fn f0(p)
    f0: n = new O0
    f0: *p = n
    f0: x = *p
    f0: f1(n)
    f0: f2(x)
    fn f1(p)
    f1: n = new O1
    f1: *p = n
    f1: x = *p
    f1: f2(n)
    fn f2(p)
    f2: n = new O2
    f2: *p = n
    f2: x = *p
    """
  expected = """
    *Config -> O0
    *O0 -> O1 O2
    *O1 -> O2
    f0.n -> O0
    f0.p -> Config
    f0.x -> O0
    f1.n -> O1
    f1.p -> O0
    f1.x -> O1 O2
    f2.n -> O2
    f2.p -> O0 O1
    f2.x -> O1 O2
    main.p -> Config
    """
  with_tool(() => {
    expect run_command("points-to -", input: facts) == printed(expected)
  })
}

test "memcpy lets a call through any field reach what was copied" with scenarios {
  facts = """
    fn memcpy(d, s)
    memcpy: t = *s
    memcpy: *d = t
    fn start()
    fn stop()
    fn main()
    main: a = new A
    main: b = new B
    main: c = new C
    main: f = &start
    main: g = &stop
    main: a->open = f
    main: c->close = g
    main: memcpy(b, a)
    main: x = b->close
    main: (*x)()
    main: y = a->close
    main: (*y)()
    main: z = c->close
    main: (*z)()
    """
  expected = """
    line 16: main: (*x)() -> start()
    line 18: main: (*y)() -> nothing
    line 20: main: (*z)() -> stop()
    """
  with_tool(() => {
    expect run_command("calls -", input: facts) == printed(expected)
  })
}

test "a test's own struct gets only the fields that are set below it" with scenarios {
  facts = """
    fn main()
    main: app = new App0
    main: f0(app)
    fn f0(app)
    f0: o = new O0
    f0: app->m1 = o
    f0: f1(app)
    fn f1(app)
    f1: o = new O1
    f1: app->m2 = o
    fn test_1()
    test_1: a = new Mock1
    test_1: f1(a)
    test_1: x = a->m1
    test_1: y = a->m2
    """
  expected = """
    *App0.m1 -> O0
    *App0.m2 -> O1
    *Mock1.m2 -> O1
    f0.app -> App0
    f0.o -> O0
    f1.app -> App0 Mock1
    f1.o -> O1
    main.app -> App0
    test_1.a -> Mock1
    test_1.y -> O1
    """
  with_tool(() => {
    expect run_command("points-to -", input: facts) == printed(expected)
  })
}
