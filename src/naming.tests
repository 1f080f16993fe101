// Helpers for tests, which know places and targets by their names.
import ./program { Place, Program, Subject, Target }

pub fn place_label(program: Program, place: Place) -> Text {
  var label = List<u8>()
  program.add_place_label(place, edit label)
  label.into_text_lossy()
}

pub fn target_label(program: Program, target: Target) -> Text {
  program.subject_label(Subject { object: target })
}

// Returns the first variable with that name, in any function.
pub fn place_named(program: Program, name: Str) -> Place {
  Place(program.place_names.find(name) else panic("there's no such place"))
}
