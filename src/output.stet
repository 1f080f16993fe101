// Prints a long answer while the rest of it is still being worded.
import cores
import io

// Prints `render(0)` to `render(count - 1)`, which run on all cores.
pub fn print_in_order(count: Int, render: pure fn(Int) -> List<u8>) {
  _ = cores.fold(
    List.filled_by(count, batch => batch),
    :in_order,
    0,
    render,
    (edit _, take text) => { io.write_stdout(text) },
  )
}
