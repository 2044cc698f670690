// Takes a note apart. No other running code knows how one is laid out.
import ./events { Direction }
import ./notes { items_in, label_in }

// A note such as "shipped P1: 2 x MUG". Its label may not be a Name.
pub data ParcelNote { direction: Direction, label: Str, contents: Str }

// Returns none unless the note is of a parcel that went that way.
pub fn read_parcel(note: Str, direction: Direction) -> ParcelNote? {
  claim result?.label.bytes == label_in(note, direction)
  claim if result is some(parcel) {
    parcel.direction == direction and parcel.contents.parts(',') == items_in(note)
  }

  verb: Str = match direction {
    :sent => "shipped "
    :back => "returned "
  }

  (heading, contents) = note.cut(':')
  ParcelNote { direction, label: try heading.strip_prefix(verb), contents: contents else "" }
}

pub fn read_any_parcel(note: Str) -> ParcelNote? {
  read_parcel(note, :sent) else read_parcel(note, :back)
}

pub fn is_comment(note: Str) -> Bool { note.cut(':').0 == "comment" }
