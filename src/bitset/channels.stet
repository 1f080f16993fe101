// Works out what the receivers on each channel would get from its senders (see transfers.stet).
part proofs/channels

import parallel
import ../program { Place, Program }
import ../sparse_set { SparseSet }
import ./offers { Offers }
import ./pool { SetId }
import ./sets { Sets, may_get, steps_to_merge }
import ./transfers { Channel, End, Transfers, may_carry, may_receive, may_send }

// What's on offer on each channel.
pub type Board = Map<Channel, Offers>

// Some values that each of the variables lacks at least one of.
pub data Gain { variables: List<Place>, values: SparseSet }

// Ends that have the same socket are handled together.
type Socket { channel: Channel, pointer: SetId }

// The allowance is looked at after each batch of this many sockets.
const sockets_in_batch = 1024

// A board takes about this many blocks, for each one in the sets that it's made from.
const board_growth = 8

pub spec fn is_sent(senders: [End], sets: Sets, channel: Channel, via: u32, value: u32) -> Bool {
  any end in senders {
    end.channel == channel and sets.has(end.pointer, via) and sets.has(end.variable, value)
  }
}

pub spec fn is_offered(board: Board, channel: Channel, via: u32, value: u32) -> Bool {
  board.get(channel) is some(offers) and offers.has(via, value)
}

// Whether a receiver already has all that's sent to it.
pub spec fn is_served(program: Program, senders: [End], sets: Sets, end: End) -> Bool {
  every via: u32 {
    every value: u32 {
      if via < end.channel.limit(program)
          and sets.has(end.pointer, via)
          and is_sent(senders, sets, end.channel, via, value) {
        sets.has(end.variable, value)
      }
    }
  }
}

// Returns what's new to the receivers, and the steps that it took, unless that's too much.
pub fn gains(program: Program, all: Transfers, sets: Sets) -> (List<Gain>, Int)? {
  proved require all.follow_from(program), sets.are_sound(program)
  claim if result is some((found, _)) { are_sound(program, found) }
  claim if result is some((found, _)) and found.is_empty() {
    every end in all.receivers { is_served(program, all.senders, sets, end) }
  }

  receivers = all.receivers.filter(end => sets.id(end.pointer) != pool.empty)
  wanted = Set.of(receivers.map(end => end.channel))
  senders = all.senders.filter(end => wanted.has(end.channel) and has_values(sets, end))
  var blocks = board_growth * blocks_in(sets, senders)
  var steps = steps_to_merge * (blocks + all.senders.size + all.receivers.size)
  if sets.would_overrun(steps, blocks) { return none }

  board = board_of(senders, sets)
  var groups = by_socket(receivers, sets)

  // to keep its offers cached
  groups.sort_by_int(group => board.position(group[0].channel) else -1)
  prove every group in groups { may_share(program, sets, group) }
  proof sound_senders_make_a_sound_board(program, senders, sets, board)
  var found = List<Gain>(), done = 0
  while done < groups.size {
    invariant are_sound(program, found)
    invariant not found.is_empty()
      or every group in groups[..done] { have_all(program, board, sets, group) }

    batch = groups[done..min(done + sockets_in_batch, groups.size)]
    answers = parallel.map(batch, group => gain_for(program, board, sets, group))
    steps += answers.sum(answer => answer.steps)
    news = answers.filter(answer => not answer.gain.variables.is_empty()).map(answer => answer.gain)
    blocks += news.sum(gain => gain.values.blocks.size)
    if sets.would_overrun(steps, blocks) { return none }
    found.append(news)
    done += batch.size
  }

  prove every end in all.receivers {
    if found.is_empty() { is_served(program, all.senders, sets, end) }
  } by {
    prove is_idle(sets, end.pointer) or receivers.has(end)
    prove is_idle(sets, end.pointer) or has_its_offers(program, board, sets, end)
    prove is_idle(sets, end.pointer) or wanted.has(end.channel)
    idle_ends_need_nothing(program, all.senders, senders, sets, board, end)
  }

  (found, steps)
}

pub spec fn is_board_of(board: Board, senders: [End], sets: Sets) -> Bool {
  opaque
  every channel: Channel {
    every via: u32 {
      every value: u32 {
        is_offered(board, channel, via, value) == is_sent(senders, sets, channel, via, value)
      }
    }
  }
}

pub spec fn is_sound(program: Program, board: Board) -> Bool {
  every channel: Channel {
    every via: u32 {
      every value: u32 {
        if is_offered(board, channel, via, value) { may_carry(program, channel, via, value) }
      }
    }
  }
}

fn has_values(sets: Sets, end: End) -> Bool {
  sets.id(end.pointer) != pool.empty and sets.id(end.variable) != pool.empty
}

fn socket_of(sets: Sets, end: End) -> Socket {
  Socket { channel: end.channel, pointer: sets.id(end.pointer) }
}

fn by_socket(ends: [End], sets: Sets) -> List<List<End>> {
  claim are_groups_of(ends, result) and every group in result { share_a_socket(sets, group) }

  var groups = Map<Socket, List<End>>()
  for at, end in ends {
    invariant every socket, group in groups {
      group.size > 0 and every member in group {
        ends.has(member)
          and member.channel == socket.channel
          and sets.ids.get(Int(member.pointer)) == socket.pointer
      }
    }

    invariant every done in ends[..at] {
      sets.ids.get(Int(done.pointer)) is some(pointer)
        and groups.get(Socket { channel: done.channel, pointer }) is some(group)
        and group.has(done)
    }

    groups.get_or_insert(socket_of(sets, end), []).push(end)
  }

  groups.values()
}

fn blocks_in(sets: Sets, senders: [End]) -> Int {
  sockets = Set.of(senders.map(end => socket_of(sets, end))).keys()
  sockets.sum(socket => sets.pool.at(socket.pointer).blocks.size)
    + senders.sum(end => sets.of(end.variable).blocks.size)
}

type Answer { gain: Gain, steps: Int }

// Finds what some receivers with one socket would get, and which of them lack any of it.
fn gain_for(program: Program, board: Board, sets: Sets, group: [End]) -> Answer {
  proved require sets.are_sound(program), is_sound(program, board), may_share(program, sets, group)
  claim may_get(program, result.gain.variables, result.gain.values)
  claim if result.gain.variables.is_empty() { have_all(program, board, sets, group) }

  End { channel, pointer, .. } = group[0]
  offers = board.get(channel)
    else return Answer { gain: Gain { variables: [], values: SparseSet.new() }, steps: 0 }
  taken = offers.take_through(sets.of(pointer).within(0, channel.limit(program)))
  lacking = group.filter(end => not sets.of(end.variable).has_all(taken.values))
  steps = taken.work + group.size * taken.values.blocks.size
  Answer { gain: Gain { variables: lacking.map(end => end.variable), values: taken.values }, steps }
}

pub fn board_of(senders: [End], sets: Sets) -> Board {
  claim is_board_of(result, senders, sets)

  by_channel = senders.group_by(end => end.channel)
  channels = by_channel.keys()
  trees = parallel.filled_by(channels.size, at => offers_of(by_channel[channels[at]], sets))
  prove every at, offers in trees { are_of(offers, by_channel[channels[at]], sets) }
  var board = Board()
  for at, offers in take trees {
    invariant every channel: Channel { board.has(channel) == channels[..at].has(channel) }
    invariant every channel, own in board {
      by_channel.has(channel) and are_of(own, by_channel[channel], sets)
    }

    board[channels[at]] = offers
  }

  prove every channel, own in by_channel { are_on(channel, senders, own) }
  proof offers_by_channel_make_a_board(senders, sets, by_channel, board)
  board
}

fn offers_of(senders: [End], sets: Sets) -> Offers {
  claim are_of(result, senders, sets)

  groups = by_socket(senders, sets)
  leaves = List.filled_by(groups.size, at => offer_of(groups[at], sets))
  spec unsorted = leaves
  whole = Offers.all(leaves)
  proof groups_offer_what_their_ends_do(senders, sets, groups, unsorted, whole)
  whole
}

fn offer_of(group: [End], sets: Sets) -> Offers {
  proved require share_a_socket(sets, group)
  claim are_of(result, group, sets)

  var values = SparseSet.new()
  for done, end in group {
    invariant every value: u32 {
      values.has(value) == any earlier in group[..done] { sets.has(earlier.variable, value) }
    }

    values.add_all(sets.of(end.variable).blocks)
  }

  Offers.one(sets.of(group[0].pointer), values)
}
