// A list of lists, kept end to end.

pub type Rows<T: Plain + Equal> {
  items: List<T>,
  bounds: List<Size>,
  pub readonly all: ProofOnly<List<List<T>>>,
}
  claim @bounds.size == @all.size + 1 and @bounds[@all.size] == @items.size
  claim every n, row in @all { is_between(@items, @bounds[n], @bounds[n + 1], row) }

pub spec fn is_between<T: Exact>(items: [T], start: Int, end: Int, row: [T]) -> Bool {
  opaque
  0 <= start <= end <= items.size and identical(items[start..end], row)
}

pub fn Rows.new<T>() -> Rows<T> { Rows { items: [], bounds: [0], all: proof_only([]) } }

pub fn Rows.count<T>(self) -> Int {
  claim result == @all.size

  @bounds.size - 1
}

pub fn Rows.item_count<T>(self) -> Size { @items.size }

pub inline fn Rows.at<T>(self, number: Int) -> [T] {
  claim identical(result, @all[number])

  @items[@bounds[number]..@bounds[number + 1]]
}

pub inline fn Rows.push<T>(edit self, row: [T]) {
  claim identical(@all, old @all + [row])
  claim never panics

  @items.extend(row)
  @bounds.push(@items.size)
  @all = proof_only(@all + [row])
}
