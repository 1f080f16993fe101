// Prints a long answer while the rest of it is still being worded.
import cores
import io

// Deals items out to batches, and returns where each starts and ends. A batch ends as soon as it
// weighs `enough`.
pub fn batches(weights: [Int], enough: Int) -> List<(Int, Int)> {
  require enough > 0

  // Each item is in just one batch, and they stay in order.
  claim divides(result, weights.size)

  // Only its last item can make a batch too heavy.
  claim every (first, end) in result {
    0 <= first < end <= weights.size and weights[first..end - 1].sum() < enough
  }

  var found = List<(Int, Int)>(), first = 0, weight = 0
  for at in 0..weights.size {
    invariant first <= at and weight == weights[first..at].sum() and weight < enough

    weight += weights[at]
    if weight >= enough {
      found.push((first, at + 1))
      (first, weight) = (at + 1, 0)
    }
  }

  if first < weights.size { found.push((first, weights.size)) }
  found
}

// The ranges run from 0 to `size`, with no gap or overlap, and none is empty.
pub spec fn divides(ranges: [(Int, Int)], size: Int) -> Bool {
  (first, end) = ranges.last() else return size == 0
  0 <= first < end and end == size and divides(ranges[..ranges.size - 1], first)
}

// Prints `render(0)` to `render(count - 1)`, which run on all cores.
pub fn print_in_order(count: Int, render: pure fn(Int) -> List<u8>) {
  _ = cores.fold(
    List.filled_by(count, batch => batch),
    :in_order,
    0,
    render,
    (edit _, take text) => { io.write_stdout(text) },
  )
}
