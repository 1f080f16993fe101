// These tests run the real main on a simulated machine.
import server/scenarios { CommandResult, run_command, start_command, write_file }

const bank: Str = embed "../examples/bank.facts"

fn with_tool(scene: fn()) {
  scenarios.run(main, autostart: false, files: [("bank", bank)], scene)
}

fn printed(lines: Str) -> CommandResult { CommandResult { stdout: "{lines}\n" } }

fn refused(exit_code: u8, message: Str) -> CommandResult {
  CommandResult { exit_code, stderr: "whocan: {message}\n" }
}

test "points-to lists each reference that may point to something" with scenarios {
  expected = """
    *HookTable -> charge_fee()
    @hooks -> HookTable
    charge_fee.account -> Savings
    deposit.account -> Savings
    main.hook -> charge_fee()
    main.log -> Log
    main.rates -> Rates
    main.savings -> Savings
    main.spare -> wipe()
    month_end.account -> Savings
    month_end.hook -> charge_fee()
    register.callback -> charge_fee()
    wipe.anything -> Log
    """
  with_tool(() => {
    expect run_command("points-to bank") == printed(expected)
    expect run_command("--threads 3 points-to -", input: bank) == printed(expected)
    expect run_command("points-to -", input: "") == CommandResult {}
  })
}

test "calls lists only the functions that reach each call's reference" with scenarios {
  with_tool(() => {
    expect run_command("calls bank")
      == printed("line 22: month_end: (*hook)(account) -> charge_fee()")
    expect run_command("calls -", input: "fn f()\nf: p = new Box\nf: q = &f\nf: (*p)()")
      == printed("line 4: f: (*p)() -> nothing")
  })
}

test "each mistake has its message and exit code" with scenarios {
  with_tool(() => {
    expect run_command("calls -", input: "fn f()\nf: p.next = q")
      == refused(1, "line 2: expected '=' at column 5")
    write_file("binary", [u8(255)])
    expect run_command("calls binary") == refused(1, "the facts aren't UTF-8")
    expect run_command("calls x") == refused(2, "\"x\": no such file or folder")
    expect run_command("calls bank --threads 0").exit_code == 2
    expect run_command("calls bank --threads 257").exit_code == 2
    expect run_command("--help").stdout.contains("usage")
  })
}

test "a reader that goes away ends the tool with 141" with scenarios {
  with_tool(() => {
    process = start_command("points-to bank")
    process.close_output()
    expect process.wait_for_exit(1m) == 141
  })
}
