// Files that change while they're being read.
import sim
import server/scenarios { main_host, run_command, write_file }
import ../main { with_tool }

// Does what an editor's safe save does. Whoever has the old file open can still read all of it.
fn replace_facts(contents: Str) {
  write_file("newer", contents)
  main_host().edit_disk(disk => {
    with Fs = edit disk { expect Fs.rename(:path("newer"), :path("facts")) is :done }
  })
}

test "a large file that's replaced by a longer one isn't cut short" with scenarios {
  start = "fn f()\nf: p = new Box\n{"#".repeat(300_000)}"
  with_tool(() => {
    write_file("facts", "{start}\nf: *p = 0\n")
    (outcome, _) = sim.pause_at_file_operation(
      each(1..=6),
      1m,
      () => run_command("writers facts Box"),
      _ => replace_facts("{start} and some more words\nf: *p = 0\n"),
    )

    expect outcome.stdout.starts_with("1 function may change Box")
  })
}

// It has a writer only if its start and its end are read from the same version.
fn version(pointer: Str, padding: Int) -> Text {
  "fn f()\nf: {pointer} = new Box\n{"#".repeat(padding)}\nf: *{pointer} = 0\n"
}

test "whenever a file changes, the answer is for one whole version, or there's none"
    with scenarios {
  set_time_limit(120s)
  (size, growth, is_in_place) = (each(5000, 270_000), each(-9, 0, 20), each(false, true))
  operation = each(1..=16)
  with_tool(() => {
    write_file("facts", version("p", size))
    newer = version("q", size + growth)
    (outcome, change) = sim.pause_at_file_operation(
      operation,
      1m,
      () => run_command("writers facts Box"),
      _ => if is_in_place { write_file("facts", newer) } else { replace_facts(newer) },
    )

    if operation == 16 { expect change is none }  // So no operation was left out.
    if is_in_place and outcome.exit_code == 2 and outcome.stdout.is_empty() { return }
    expect outcome.exit_code == 0 and outcome.stdout.starts_with("1 function may change Box")
  })
}
