// Reads a facts file as pieces of whole lines, on all cores if it's large.
import cores
import io

pub data NotText {}

// A piece this large stays in a core's cache, and is still worth a thread's while.
const default_piece_size = 256 * 1024

// Reads standard input if there's no path.
pub fn read_pieces(path: Path?, piece_size: Int = default_piece_size) -> List<Text> {
  var reader = io.reader_or_stdin(path)
  if path is some(name) and reader.size() is some(size) and size > piece_size {
    return read_at_once(io.open(name), size, piece_size)
  }

  var pieces = List<List<u8>>()
  while reader.fill(piece_size) > 0 {
    var piece = copy reader.buffered().first_items(piece_size)
    reader.skip(piece.size)
    finish_line(edit reader, edit piece)
    pieces.push(piece)
  }

  var texts = List<Text>()
  for piece in take pieces { texts.push(piece.into_text() else fail NotText {}) }
  texts
}

fn finish_line(edit reader: io.Reader, edit piece: List<u8>) {
  rest = reader.read_until('\n') else return
  piece.reserve_exact(rest.size + 1)
  piece.extend(rest)
  piece.push('\n')
}

fn read_at_once(file: io.File, size: Int, piece_size: Int) -> List<Text> {
  var bounds = List<(Int, Int)>(), start = 0
  while start < size {
    var reader = file.reader(at: min(start + piece_size, size))
    _ = reader.read_until('\n')
    end = min(reader.position(), size)
    bounds.push((start, end))
    start = end
  }

  cores.map(bounds, ((from, to)) => {
    bytes = file.read_exact(from, to - from) else fail file.error(:busy)  // It has shrunk.
    bytes.into_text() else fail NotText {}
  })
}
