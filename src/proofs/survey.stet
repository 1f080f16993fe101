// The terms in which the claims about parts are stated.
part of survey

spec fn Piece.group_number(self, function: Int) -> Int {
  @first_function + (@groups.get(function) else 0)
}

spec fn are_parted_by_name(pieces: [Piece], parts: [u32], bucket: Int) -> Bool {
  every sort: Sort {
    every a: Int {
      every b: Int {
        if share_a_name(pieces, bucket, sort, a, b) { are_together(parts, a, b) }
      }
    }
  }
}

spec fn share_a_name(pieces: [Piece], bucket: Int, sort: Sort, a: Int, b: Int) -> Bool {
  opaque
  any hash: u64 {
    is_mentioned(pieces, bucket, sort, hash, a) and is_mentioned(pieces, bucket, sort, hash, b)
  }
}

spec fn is_mentioned(pieces: [Piece], bucket: Int, sort: Sort, hash: u64, group: Int) -> Bool {
  any piece in pieces {
    any mention in piece.mentions(bucket, sort) {
      mention.hash == hash and piece.group_number(mention.function) == group
    }
  }
}

spec fn are_together(parts: [u32], a: Int, b: Int) -> Bool { parts.get(a) == parts.get(b) }

spec fn are_paired_by_name(pieces: [Piece], pairs: [(u32, u32)], bucket: Int, sort: Sort) -> Bool {
  every a: Int {
    every b: Int {
      if share_a_name(pieces, bucket, sort, a, b) {
        any first: u32 { is_paired(pairs, first, a) and is_paired(pairs, first, b) }
      }
    }
  }
}

spec fn is_paired(pairs: [(u32, u32)], first: u32, group: Int) -> Bool {
  first == group or any (a, b) in pairs { a == first and b == group }
}

spec fn are_matched(
  piece: Piece,
  mentions: [Mention],
  firsts: Map<u64, u32>,
  pairs: [(u32, u32)],
) -> Bool {
  every mention in mentions {
    firsts.get(mention.hash) is some(first)
      and is_paired(pairs, first, piece.group_number(mention.function))
  }
}

spec fn keeps_entries(earlier: Map<u64, u32>, later: Map<u64, u32>) -> Bool {
  every hash: u64 {
    if earlier.has(hash) { later.get(hash) == earlier.get(hash) }
  }
}

spec fn are_joined(sets: UnionFind, pairs: [(u32, u32)]) -> Bool {
  every (a, b) in pairs { sets.smallest_in_set(a) == sets.smallest_in_set(b) }
}

spec fn stay_joined(earlier: UnionFind, later: UnionFind) -> Bool {
  every a: u32 {
    every b: u32 {
      if earlier.smallest_in_set(a) == earlier.smallest_in_set(b) {
        later.smallest_in_set(a) == later.smallest_in_set(b)
      }
    }
  }
}
