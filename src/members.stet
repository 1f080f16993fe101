// What one node may point to, in the order that it found out.

// A target's number, or above those, a hub's. A hub stands for all of its own members.
pub type Member = u32

const inline_size = 8
const vacant: Member = 0xffff_ffff

// Nearly all sets fit in `few`. The first `sent` members have been passed on.
pub type Members {
  few: [Member; inline_size] = [vacant; inline_size],
  many: Box<Set<Member>>? = none,
  pub readonly count: u32 = 0,
  pub readonly sent: u32 = 0,
}

pub fn Members.new() -> Members { Members {} }

pub inline fn Members.at(self, position: Int) -> Member {
  if @many is some(many) { many.key_at(position) } else { @few[position] }
}

// Returns whether the member is new.
pub inline fn Members.add(edit self, member: Member) -> ignorable Bool {
  var is_known = false
  for k in 0..inline_size { is_known |= @few[k] == member }
  if is_known { return false }
  if @count >= inline_size { return @add_to_many(member) }

  @few[@count] = member
  @count += 1
  true
}

fn Members.add_to_many(edit self, member: Member) -> Bool {
  if @many is none { @many = Box.of(Set.of(@few)) }
  edit many = @many else panic("it was just made")
  is_new = many.add(member)
  @count = u32(many.size)
  is_new
}

pub fn Members.mark_sent(edit self) { @sent = @count }
