// What the old module's notes say, as definitions for claims. evidence.stet does the real reading.
import ./events { Name }

// Whether a parcel left the warehouse or came back to it.
pub type Direction = sent | back

// Returns the label in a note such as "shipped P1: 2 x MUG", if its parcel went that way.
pub spec fn label_in(note: Str, direction: Direction) -> [u8]? {
  heading = note.cut(':').0
  verb: [u8] = match direction {
    :sent => "shipped "
    :back => "returned "
  }

  if heading.starts_with(verb) { heading[verb.size..] } else { none }
}

pub spec fn notes_parcel(notes: [Text], direction: Direction, label: Name) -> Bool {
  any note in notes { label_in(note, direction) is some(noted) and noted == label }
}
