// Line ends, byte-order marks and bytes that aren't UTF-8.
import server/scenarios { CommandResult, run_command, write_file }
import ../main { bank, f_changes_box, printed, refused, with_tool }
import ../model

test "a comment doesn't hide the facts after a lone CR" with scenarios {
  with_tool(() => {
    expect run_command("writers - Box", input: "fn f()\nf: p = new Box # é\rf: *p = 0\n")
      == refused(1, "line 2: expected LF after the CR at column 19")
    expect run_command("calls -", input: bank.replace("\n", "\r")).exit_code == 1
  })
}

const mark = "\u{feff}"

test "a byte-order mark at the start is ignored" with scenarios {
  with_tool(() => {
    expect run_command("writers - Box", input: "{mark}fn f()\nf: p = new Box\nf: *p = 0\n")
      == printed(f_changes_box)
    write_file("a.facts", "{mark}# saved on Windows\r\nfn f()\r\nf: p = &f\r\nf: (*p)()\r\n")
    expect run_command("calls a.facts") == printed("line 4: f: (*p)() -> f()")
    expect run_command("calls -", input: mark) == CommandResult {}
    expect run_command("calls -", input: "{mark}f: p.next = q")
      == refused(1, "line 1: expected '=' at column 5")
  })
}

test "a byte-order mark excuses no mistake, and a later one outside a comment is refused"
    with scenarios {
  with_tool(() => {
    expect run_command("writers - Box", input: "{mark}fn f()\nf: p = new Box\n{mark}f: *p = 0\n")
      == refused(1, "line 3: expected a name at column 1")
    expect run_command("calls -", input: "{mark}{mark}fn f()")
      == refused(1, "line 1: expected a name at column 1")
    expect run_command("writers - Box", input: "{mark}# old Mac\rfn f()\rf: p = new Box\r")
      == refused(1, "line 1: expected LF after the CR at column 10")
  })
}

// Each ? becomes an é in Latin-1, which isn't UTF-8.
fn latin1(text: Str) -> List<u8> {
  text.bytes.map(byte => if byte == '?' { 0xe9 } else { byte })
}

test "a byte that isn't UTF-8 is allowed in a comment, and is a mistake elsewhere" with scenarios {
  with_tool(() => {
    expect run_command("writers - Box", input: latin1("fn f()\nf: p = new Box # caf?\nf: *p = 0"))
      == printed(f_changes_box)
    expect run_command("writers - Box", input: latin1("fn f()\nf: p = new Box\nf: *p? = 0"))
      == refused(1, "line 3: expected '=' at column 6")
    expect run_command("writers - Box", input: latin1("fn f()\nf: p = new Box # ?\rf: *p = 0"))
      == refused(1, "line 2: expected LF after the CR at column 19")
  })
}

// Any one or more bytes from 0x80 up, which may be whole characters, parts of them or neither.
fn strays(first: u8, rest: [u8]) -> List<u8> { ([first] + rest).map(byte => byte | 0x80) }

test "whatever bytes are in comments, no fact is hidden or moved" (
  seed: u32,
  first: u8,
  rest: List<u8>,
) with scenarios {
  facts = model.random_model(seed).file(seed)
  commented = facts.bytes.replace("\n", concat(["#", strays(first, rest), "\n"]))
  with_tool(() => {
    for command in ["writers - o0", "points-to -", "calls -"] {
      expect run_command(command, input: commented) == run_command(command, input: facts)
    }
  })
}

test "bytes from 0x80 up anywhere in a fact are refused with their line and column" (
  position: u8,
  first: u8,
  rest: List<u8>,
) with scenarios {
  fact = "f: r = (*p)(a, 1)"
  at = position % (fact.size + 1)
  facts =
    concat(["fn f() #", strays(first, rest), "\n", fact[..at], strays(first, rest), fact[at..]])
  with_tool(() => {
    outcome = run_command("calls -", input: facts)
    expect outcome.exit_code == 1 and outcome.stdout.is_empty()
    expect outcome.stderr.starts_with("whocan: line 2: ")
    expect outcome.stderr.ends_with(" at column {at + 1}\n")
  })
}
