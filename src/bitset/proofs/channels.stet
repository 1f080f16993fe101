// Why the gains are all that the receivers lack, and have nothing that isn't derivable.
part of channels

proof fn sound_senders_make_a_sound_board(
  program: Program,
  senders: [End],
  sets: Sets,
  board: Board,
) {
  require sets.are_sound(program), is_board_of(board, senders, sets)
  require every end in senders { may_send(program, end.channel, end.pointer, end.variable) }
  claim is_sound(program, board)
}

proof fn idle_ends_need_nothing(
  program: Program,
  senders: [End],
  busy: [End],
  sets: Sets,
  board: Board,
  receiver: End,
) {
  require is_board_of(board, busy, sets)
  require is_idle(sets, receiver.pointer) or has_its_offers(program, board, sets, receiver)
  require is_idle(sets, receiver.pointer) or every end in senders {
    end.channel != receiver.channel
      or is_idle(sets, end.pointer)
      or is_idle(sets, end.variable)
      or busy.has(end)
  }

  claim is_served(program, senders, sets, receiver)
}

spec fn is_idle(sets: Sets, place: Place) -> Bool { sets.ids.get(Int(place)) == pool.empty }

spec fn are_sound(program: Program, found: [Gain]) -> Bool {
  every gain in found { may_get(program, gain.variables, gain.values) }
}

spec fn may_share(program: Program, sets: Sets, group: [End]) -> Bool {
  share_a_socket(sets, group)
    and every end in group { may_receive(program, end.channel, end.pointer, end.variable) }
}

spec fn share_a_socket(sets: Sets, group: [End]) -> Bool {
  group.size > 0 and every end in group {
    end.channel == group[0].channel
      and sets.ids.get(Int(end.pointer)) == sets.ids.get(Int(group[0].pointer))
  }
}

spec fn have_all(program: Program, board: Board, sets: Sets, group: [End]) -> Bool {
  every end in group { has_its_offers(program, board, sets, end) }
}

spec fn has_its_offers(program: Program, board: Board, sets: Sets, end: End) -> Bool {
  opaque
  every via: u32 {
    every value: u32 {
      if via < end.channel.limit(program)
          and sets.has(end.pointer, via)
          and is_offered(board, end.channel, via, value) {
        sets.has(end.variable, value)
      }
    }
  }
}

spec fn are_groups_of(ends: [End], groups: [List<End>]) -> Bool {
  every end: End {
    ends.has(end) == any group in groups { group.has(end) }
  }
}

spec fn are_on(channel: Channel, senders: [End], own: [End]) -> Bool {
  every end: End {
    own.has(end) == (senders.has(end) and end.channel == channel)
  }
}

proof fn offers_by_channel_make_a_board(
  senders: [End],
  sets: Sets,
  by_channel: Map<Channel, List<End>>,
  board: Board,
) {
  require every end in senders { board.has(end.channel) }
  require every channel, offers in board {
    by_channel.get(channel) is some(own)
      and are_on(channel, senders, own)
      and are_of(offers, own, sets)
  }

  claim is_board_of(board, senders, sets)
}

spec fn are_of(offers: Offers, senders: [End], sets: Sets) -> Bool {
  opaque
  every via: u32 {
    every value: u32 {
      offers.has(via, value)
        == any end in senders { sets.has(end.pointer, via) and sets.has(end.variable, value) }
    }
  }
}

proof fn groups_offer_what_their_ends_do(
  senders: [End],
  sets: Sets,
  groups: [List<End>],
  leaves: [Offers],
  whole: Offers,
) {
  require are_groups_of(senders, groups), offers.has_just(whole, leaves), leaves.size == groups.size
  require every at, group in groups { are_of(leaves[at], group, sets) }
  claim are_of(whole, senders, sets)

  prove every group in groups {
    every end in group { senders.has(end) }
  }

  prove every at, leaf in leaves {
    every via: u32 {
      every value: u32 {
        leaf.has(via, value)
          == any end in groups[at] { sets.has(end.pointer, via) and sets.has(end.variable, value) }
      }
    }
  }
}
