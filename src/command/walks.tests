// Functions that walk a list or a tree.
import server/scenarios { run_command }
import ../main { printed, with_tool }

const tree = """
  fn main()
  main: root = new Root
  main: left = new Left
  main: right = new Right
  main: leaf = new Leaf
  main: *root = left
  main: *root = right
  main: *left = leaf
  """

test "a walker points to what it can reach from where it starts" with scenarios {
  facts = """
    {tree}
    fn all(p)
    main: all(root)
    all: q = *p
    all: p = q
    fn own(p)
    main: own(root)
    own: p = new Spare
    own: p = *p
    fn part(p)
    main: part(left)
    part: q = *p
    part: part(q)
    """
  expected = """
    *Left -> Leaf
    *Root -> Left Right
    all.p -> Leaf Left Right Root
    all.q -> Leaf Left Right
    main.leaf -> Leaf
    main.left -> Left
    main.right -> Right
    main.root -> Root
    own.p -> Leaf Left Right Root Spare
    part.p -> Leaf Left
    part.q -> Leaf
    """
  with_tool(() => {
    expect run_command("points-to -", input: facts) == printed(expected)
  })
}

test "walkers that only write below their start don't change it" with scenarios {
  var facts = "{tree}"
  for n in 0..each(1, 20) {
    facts.add("\nfn clear{n}(p)\nmain: clear{n}(root)")
    facts.add("\nclear{n}: q = *p\nclear{n}: *q = 0\nclear{n}: clear{n}(q)")
  }

  expected = """
    1 function may change Root

    main
      1. main.root -> Root                     by line 2: main: root = new Root
      So it may change Root at line 6: main: *root = left
      And at line 7: main: *root = right
    """
  with_tool(() => {
    expect run_command("writers - Root", input: facts) == printed(expected)
  })
}

test "a walker calls only the functions below its start" with scenarios {
  facts = """
    {tree}
    fn hook()
    main: h = &hook
    main: *leaf = h
    fn a(p)
    main: a(root)
    a: p = *p
    a: (*p)()
    fn b(p)
    main: b(right)
    b: p = *p
    b: (*p)()
    """
  with_tool(() => {
    expect run_command("calls -", input: facts)
      == printed("line 15: a: (*p)() -> hook()\nline 19: b: (*p)() -> nothing")
  })
}

test "a walk by one field leaves the others alone" with scenarios {
  facts = """
    fn main()
    main: a = new A
    main: b = new B
    main: c = new C
    main: d = new Data
    main: e = new Extra
    main: a->next = b
    main: b->next = c
    main: b->data = d
    main: d->next = e
    main: along(a)
    main: everywhere(a)
    fn along(p)
    along: p = p->next
    along: d = p->data
    fn everywhere(p)
    everywhere: p = *p
    """
  expected = """
    *A.next -> B
    *B.data -> Data
    *B.next -> C
    *Data.next -> Extra
    along.d -> Data
    along.p -> A B C
    everywhere.p -> A B C Data Extra
    main.a -> A
    main.b -> B
    main.c -> C
    main.d -> Data
    main.e -> Extra
    """
  with_tool(() => {
    expect run_command("points-to -", input: facts) == printed(expected)
  })
}
