// These tests run the real main on a simulated machine. So do those in command/, which are grouped
// by topic, and use the helpers here.
import server/scenarios { CommandResult, run_command, start_command, write_file }

pub const bank: Str = embed "../examples/bank.facts"
const digits = ascii_set("0123456789")

pub fn with_tool(scene: fn()) {
  scenarios.run(main, autostart: false, files: [("bank", bank)], scene)
}

pub fn printed(lines: Str) -> CommandResult { CommandResult { stdout: "{lines}\n" } }

pub fn refused(exit_code: u8, message: Str) -> CommandResult {
  CommandResult { exit_code, stderr: "whocan: {message}\n" }
}

pub fn answer_without_line_numbers(command: Str, facts: Str) -> List<Text> {
  outcome = run_command(command, input: facts)
  expect outcome.exit_code == 0
  outcome.stdout.split_text("line ").map(part => "{part[part.skip(0, digits)..]}")
}

// The whole answer when f allocates Box on line 2, and stores to it on line 3.
pub const f_changes_box = """
  1 function may change Box

  f
    1. f.p -> Box                            by line 2: f: p = new Box
    So it may change Box at line 3: f: *p = 0
  """

test "each mistake has its message and exit code" with scenarios {
  with_tool(() => {
    expect run_command("calls -", input: "fn f()\nf: p.next = q")
      == refused(1, "line 2: expected '=' at column 5")
    expect run_command("writers bank Saving") == refused(1, "no fact allocates Saving")
    write_file("binary", [u8(255)])
    expect run_command("calls binary") == refused(1, "line 1: expected a name at column 1")
    expect run_command("calls x") == refused(2, "\"x\": no such file or folder")
    expect run_command("calls missing.facts")
      == refused(2, "\"missing.facts\": no such file or folder")
    expect run_command("calls bank --threads 0").exit_code == 2
    expect run_command("calls bank --threads 257").exit_code == 2
    expect run_command("--help").stdout.contains("usage")
  })
}

test "a function has to be declared, and always with the same parameters" with scenarios {
  with_tool(() => {
    facts = "fn f()\nf: p = new Box\nf: *p = 0\nfn g(q)\ng: memset(q, 0)\n"
    expect run_command("writers - Box", input: facts)
      == refused(1, "line 5: no fn line declares memset")
    expect run_command("points-to -", input: "fn f(a)\nf: a = new Box\nfn f( a )\nfn f(a, b)\n")
      == refused(1, "line 4: f is declared again with other parameters")
  })
}

test "a reader that goes away ends the tool with 141" with scenarios {
  with_tool(() => {
    process = start_command("points-to bank")
    process.close_output()
    expect process.wait_for_exit(1m) == 141
  })
}
