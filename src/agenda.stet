// The places in one shard that have targets to send, and the turn at which each will.
import ./program { Place }

// `turns` has each key of `places` once.
pub type Agenda { places: Map<Int, List<Place>>, turns: Heap<Int> }

pub fn Agenda.new() -> Agenda { Agenda { places: Map(), turns: Heap() } }

pub fn Agenda.add(edit self, turn: Int, place: Place) {
  edit due = @places.get_or_insert(turn, [])
  if due.is_empty() { @turns.push(turn, is_earlier) }
  due.push(place)
}

pub fn Agenda.next_turn(self) -> Int? { @turns.peek() }

// Removes and returns the places that are due at this turn. None may be due before it.
pub fn Agenda.take_due(edit self, turn: Int) -> List<Place> {
  due = @places.swap_remove(turn) else return []
  if @turns.pop(is_earlier) != turn { panic("a turn was skipped") }
  due
}

fn is_earlier(a: Int, b: Int) -> Bool { a < b }
