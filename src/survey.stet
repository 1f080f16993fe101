// A first reading of a facts file, on all cores. It checks every line, and divides the functions
// into parts that share no function, object or global. Nothing can flow from one part to another,
// so a question about an object needs only the part that allocates it.
part proofs/survey

import graph { UnionFind }
import parallel
import ./grammar
import ./mistakes
import ./scanning { Passage, Scanner }
import ./syntax

// Consecutive lines of one function.
pub data Section { function: Str, passage: Passage }

// The pieces' functions are numbered one piece after another, so a function has a number for each
// piece that names it. `parts` gives each group's number the lowest one in its part.
pub type Survey { pieces: List<Piece>, parts: List<u32> }
  // All the functions that were seen to mention a function, an object or a global are in one part.
  claim every bucket in 0..bucket_count { are_parted_by_name(@pieces, @parts, bucket) }

// Names are dealt into buckets by their hashes, and each bucket is matched up on its own thread.
const bucket_count = 16

// What one piece of the file says. Its functions are numbered from 0 here.
type Piece {
  text: Str,
  line_count: Int = 0,
  first_line: Int = 1,
  first_function: Int = 0,
  runs: List<Run> = [],
  functions: Map<Str, Declarations> = Map(),
  fields: Set<Str> = Set(),
  groups: List<u32> = [],  // for each function, the lowest that calls in this piece join it to
  buckets: List<Bucket>,
}

type Declarations = missing | one | several

// A section, which lasts until the next one starts. `line` counts from 0 in its piece.
type Run { start: Int, line: Int, function: u32 }

type Bucket { functions: List<Mention> = [], shared: List<Mention> = [] }
type Sort = functions | shared

// Names are matched by their hashes. If two have the same one, their parts are solved together,
// which is no less right.
type Mention { hash: u64, function: u32 }

// Each piece has to hold whole lines.
pub fn Survey.new(texts: [Str]) -> Survey {
  // A file is refused if the grammar refuses any of its lines.
  claim if succeeds {
    every text in texts { grammar.accepts_up_to(text, text.size) }
  }

  var pieces = parallel.map(texts, Piece.new) catch _ {
    mistakes.check(texts)  // A piece can't tell its lines' numbers.
    panic("the check reads the same lines")
  }

  var function_count = 0, line_count = 0
  for edit piece in pieces {
    piece.first_function = function_count
    piece.first_line += line_count
    function_count += piece.functions.size
    line_count += piece.line_count
  }

  matches = parallel.filled_by(bucket_count, bucket => match_names(pieces, bucket))
  if not matches.all(found => found.is_plainly_right) { mistakes.check(texts) }

  parts = join(matches, function_count)
  Survey { pieces, parts }
}

// Gives each group the lowest number that it's paired with, however indirectly.
fn join(matches: [Matches], count: Int) -> List<u32> {
  require matches.all(found => found.pairs.all(((a, b)) => a < count and b < count))
  claim every found in matches {
    every (a, b) in found.pairs { are_together(result, a, b) }
  }

  var sets = UnionFind.new()
  for at, found in matches {
    invariant every done in matches[..at] { are_joined(sets, done.pairs) }

    add_pairs(found.pairs, edit sets)
  }

  spec joined = sets
  var parts = List<u32>()
  for group in 0..count {
    invariant parts.size == group and sets.has_same_roots(joined)
    invariant every done, part in parts { part == joined.smallest_in_set(done) }

    parts.push(u32(sets.find(group)))
  }

  parts
}

fn add_pairs(pairs: [(u32, u32)], edit sets: UnionFind) {
  claim are_joined(sets, pairs) and stay_joined(old sets, sets)

  for (a, b) in pairs { _ = sets.union(a, b) }
}

simd fn Piece.new(text: Str) -> Piece {
  claim if succeeds { grammar.accepts_up_to(text, text.size) }

  var piece = Piece { text, buckets: List.filled(bucket_count, Bucket {}) }, calls = UnionFind.new()
  var scanner = Scanner.new(Passage { text, size: text.size, first_line: 0 })
  var name: Str = "", function = u32(0)
  while scanner.next() is some(line) {
    if line.function != name {
      name = line.function
      function = piece.number(name)
      piece.runs.push(Run { start: scanner.start, line: scanner.number, function })
    }

    if syntax.is_global(line.left) { piece.mention(hash_of(line.left), function) }
    if not line.field.is_empty() { piece.fields.add(line.field) }
    match line.kind {
      :assign | :load | :store | :call_through => if syntax.is_global(line.right) {
        piece.mention(hash_of(line.right), function)
      }
      :declare => piece.functions.value_at(function).add(:one)
      :allocate => piece.mention(object_hash(line.right), function)
      :address | :call => _ = calls.union(function, piece.number(line.right))
    }

    if not line.arguments.is_empty() and line.arguments.has('@') {
      var rest = line.arguments
      while scanning.next_argument(edit rest) is some(argument) {
        if syntax.is_global(argument) { piece.mention(hash_of(argument), function) }
      }
    }

    scanner.skip_local_lines(name)
  }

  piece.line_count = scanner.number + 1
  piece.groups = List.filled_by(piece.functions.size, number => u32(calls.find(number)))
  piece
}

fn Piece.number(edit self, take function: Str) -> u32 {
  count = @functions.size
  number = u32(@functions.position_or_insert(function, :missing))
  if number == count {
    hash = hash_of(function)
    @buckets[bucket_of(hash)].functions.push(Mention { hash, function: number })
  }

  number
}

fn Piece.mention(edit self, hash: u64, function: u32) {
  @buckets[bucket_of(hash)].shared.push(Mention { hash, function })
}

fn Piece.mentions(self, bucket: Int, sort: Sort) -> [Mention] {
  found = @buckets.get(bucket) else return []
  if sort is :functions { found.functions } else { found.shared }
}

// Returns the survey's number for the group that one of this piece's functions is in.
fn Piece.group(self, function: Int) -> u32 {
  claim result == @group_number(function)

  u32(@first_function + @groups[function])
}

fn Declarations.add(edit self, more: Declarations) {
  if more is not :missing {
    self = if self is :missing { more } else { :several }
  }
}

// `pairs` has the groups that share a name. The bucket is plainly right if each of its functions is
// declared once, and has a hash of its own.
type Matches { pairs: List<(u32, u32)>, is_plainly_right: Bool }

type Sighting { name: Str, declarations: Declarations }

fn match_names(pieces: [Piece], bucket: Int) -> Matches {
  claim are_paired_by_name(pieces, result.pairs, bucket, :functions)
  claim are_paired_by_name(pieces, result.pairs, bucket, :shared)

  var pairs = List<(u32, u32)>()
  add_matches(pieces, bucket, :functions, edit pairs)
  add_matches(pieces, bucket, :shared, edit pairs)
  Matches { pairs, is_plainly_right: is_plainly_right(pieces, bucket) }
}

// Pairs the group of each mention with that of the first to have its hash.
fn add_matches(pieces: [Piece], bucket: Int, sort: Sort, edit pairs: List<(u32, u32)>) {
  claim are_paired_by_name(pieces, pairs, bucket, sort)
  claim every pair in old pairs { pairs.has(pair) }

  var firsts = Map<u64, u32>()
  firsts.reserve(pieces.sum(piece => piece.mentions(bucket, sort).size))
  for at, piece in pieces {
    invariant every done in pieces[..at] {
      are_matched(done, done.mentions(bucket, sort), firsts, pairs)
    }

    piece.match_up(piece.mentions(bucket, sort), edit firsts, edit pairs)
  }
}

fn Piece.match_up(
  self,
  mentions: [Mention],
  edit firsts: Map<u64, u32>,
  edit pairs: List<(u32, u32)>,
) {
  claim are_matched(self, mentions, firsts, pairs)
  claim every pair in old pairs { pairs.has(pair) }
  claim keeps_entries(old firsts, firsts)

  for mention in mentions {
    group = @group(mention.function)
    first = firsts.get_or_insert(mention.hash, group)
    if first != group { pairs.push((first, group)) }
  }
}

fn is_plainly_right(pieces: [Piece], bucket: Int) -> Bool {
  var functions = Map<u64, Sighting>()
  functions.reserve(pieces.sum(piece => piece.buckets[bucket].functions.size))
  for piece in pieces {
    for Mention { hash, function } in piece.buckets[bucket].functions {
      name = piece.functions.key_at(function)
      count = functions.size
      at = functions.position_or_insert(hash, Sighting { name, declarations: :missing })
      edit first = functions.value_at(at)
      if at < count and first.name != name { return false }
      first.declarations.add(piece.functions.value_at(function))
    }
  }

  functions.all((_, first) => first.declarations is :one)
}

// Whether any fact loads or stores a field of this name.
pub fn Survey.has_field(self, name: Str) -> Bool { @pieces.any(piece => piece.fields.has(name)) }

// Whether any function's name begins with this. A survey only succeeds if they're all declared.
pub fn Survey.has_prefix(self, prefix: Str) -> Bool {
  @pieces.any(piece => piece.functions.any((name, _) => name.starts_with(prefix)))
}

// Returns the sections of the part that allocates an object, in the file's order.
pub fn Survey.part_with(self, object: Str) -> List<Section> {
  hash = object_hash(object)
  for piece in @pieces {
    found = piece.buckets[bucket_of(hash)].shared.first_where(mention => mention.hash == hash)
    if found is some(mention) { return @sections_of(@part_of(piece, mention.function)) }
  }

  []
}

fn Survey.sections_of(self, part: u32) -> List<Section> {
  var sections = List<Section>()
  for piece in @pieces {
    for at, run in piece.runs {
      if @part_of(piece, run.function) == part { sections.push(piece.section(at)) }
    }
  }

  sections
}

// Returns the sections of every part, largest first. Small parts are put together, until they have
// `least_size` bytes.
pub fn Survey.all_parts(self, least_size: Int = 64 * 1024) -> List<List<Section>> {
  var sizes = List.filled(@parts.size, 0)
  for piece in @pieces {
    for at, run in piece.runs { sizes[@part_of(piece, run.function)] += piece.run_size(at) }
  }

  var batch_of = List.filled(@parts.size, u32(0)), batch_sizes = List<Int>()
  var filling: Int? = none
  for part, size in sizes {
    if size == 0 { continue }
    batch = if size < least_size { filling else batch_sizes.size } else { batch_sizes.size }
    batch_sizes.grow_to(batch + 1, 0)
    batch_sizes[batch] += size
    batch_of[part] = u32(batch)
    if size < least_size {
      filling = if batch_sizes[batch] < least_size { batch } else { none }
    }
  }

  var batches = List.filled(batch_sizes.size, List<Section>())
  for piece in @pieces {
    for at, run in piece.runs {
      batches[batch_of[@part_of(piece, run.function)]].push(piece.section(at))
    }
  }

  batches.sort_by_int(sections => -sections.sum(section => section.passage.size))
  batches
}

fn Survey.part_of(self, piece: Piece, function: u32) -> u32 { @parts[piece.group(function)] }

fn Piece.run_size(self, at: Int) -> Int {
  (@runs.get(at + 1)?.start else @text.size) - @runs[at].start
}

fn Piece.section(self, at: Int) -> Section {
  run = @runs[at]
  passage = Passage {
    text: @text[run.start..],
    size: @run_size(at),
    first_line: @first_line + run.line,
  }

  Section { function: @functions.key_at(run.function), passage }
}

fn bucket_of(hash: u64) -> Int { Int(hash % bucket_count) }

// An object may have the same name as a global.
fn object_hash(name: Str) -> u64 { ~hash_of(name) }

// This is the same in every run, so that the parts are too.
fn hash_of(name: Str) -> u64 {
  var hash = u64(0), rest = name.bytes
  while rest.size > 8 {
    hash = mix(hash ^ rest.load_le64(0))
    rest = rest[8..]
  }

  mix(hash ^ rest.load_le64_padded())
}

fn mix(bits: u64) -> u64 {
  odd: u64 = 0x9e37_79b9_7f4a_7c15
  (bits *% odd) ^ bits.mul_high(odd)
}
