// Why a record can't be the story of a real order.
import ./events { Direction, Name }

pub type Contradiction =
  | flags(Text)
  | unknown_note(Text)
  | repeated_parcel(Name)
  | impossible_item(parcel: Name, item: Text)
  | impossible_answer(Name)
  | too_many_shipped
  | too_many_returned

pub fn Contradiction.reason(self) -> Text {
  match self {
    :flags(problem) => "it's {problem}"
    :unknown_note(note) => "the old module can't have written the note \"{note}\""
    :repeated_parcel(parcel) => "parcel {parcel} is noted twice"
    :impossible_item(parcel, item) => "parcel {parcel} can't have held \"{item}\""
    :impossible_answer(parcel) => "parcel {parcel} can't have held what's confirmed of it"
    :too_many_shipped => "its notes need more units shipped than were ordered"
    :too_many_returned => "its notes need more units returned than were shipped"
  }
}

pub table too_many_going(direction: Direction) -> Contradiction {
  :sent => :too_many_shipped
  :back => :too_many_returned
}
