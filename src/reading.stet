// Reads a facts file as pieces of whole lines, on all cores if it's large.
import cores
import io

// A piece this large stays in a core's cache, and is still worth a thread's while.
const default_piece_size = 256 * 1024

const byte_order_mark = "\u{feff}"

// Reads standard input if there's no path.
pub fn read_pieces(path: Path?, piece_size: Int = default_piece_size) -> List<Text> {
  if path is some(name) { return read_file(io.open(name), piece_size) }
  file = io.open_stdin() else return read_in_order(io.stdin(), piece_size)
  read_file(file, piece_size)
}

// Fails if the file is written meanwhile, since its pieces may then be from different versions.
fn read_file(file: io.File, piece_size: Int) -> List<Text> {
  before = file.stat()
  if before.kind is not :file { return read_in_order(file.reader(), piece_size) }

  pieces = if before.size > piece_size {
    read_at_once(file, before.size, piece_size)
  } else {
    read_in_order(file.reader(), piece_size)
  }

  if file.stat() != before { fail file.error(:changed) }
  pieces
}

fn read_in_order(take reader: io.Reader, piece_size: Int) -> List<Text> {
  var pieces = List<List<u8>>()
  while reader.fill(piece_size) > 0 {
    var piece = copy reader.buffered().first_items(piece_size)
    reader.skip(piece.size)
    finish_line(edit reader, edit piece)
    pieces.push(piece)
  }

  var texts = List<Text>()
  for piece in take pieces { texts.push(decode(piece, is_first: texts.is_empty())) }
  texts
}

fn finish_line(edit reader: io.Reader, edit piece: List<u8>) {
  rest = reader.read_until('\n') else return
  piece.reserve_exact(rest.size + 1)
  piece.extend(rest)
  piece.push('\n')
}

fn read_at_once(file: io.File, size: Int, piece_size: Int) -> List<Text> {
  var bounds = List<(Int, Int)>(), start = 0
  while start < size {
    var reader = file.reader(at: min(start + piece_size, size))
    _ = reader.read_until('\n')
    end = min(reader.position(), size)
    bounds.push((start, end))
    start = end
  }

  cores.map(bounds, ((from, to)) => {
    bytes = file.read_exact(from, to - from) else fail file.error(:changed)  // It has shrunk.
    decode(bytes, is_first: from == 0)
  })
}

// Bytes that aren't UTF-8 become U+FFFD, which the grammar allows only in a comment.
fn decode(take piece: List<u8>, is_first: Bool) -> Text {
  if is_first and piece.starts_with(byte_order_mark) { piece.remove_range(0, byte_order_mark.size) }
  piece.into_text_lossy()
}
