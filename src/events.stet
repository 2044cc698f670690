// What can happen to an order, in words that both workflows understand, and what a person can
// confirm about its past.
import format
import json { Json }

// An order's id, a product's SKU or a parcel's label. It has none of the notes' separators.
pub type Name = Text where is_name(it), "must be one word, with no comma or colon"

pub fn is_name(text: Str) -> Bool {
  not text.is_empty()
    and text.chars.all(
      char => not (char is ',' | ':' or char.is_space() or char.is_unsafe_to_print())
    )
}

pub type Count = Int where it >= 1
pub type Units = Int where it >= 0

// How many units of each SKU.
pub type Counts = Map<Name, Count>
pub type Items = Counts where it.size > 0, "can't be empty"

// Whether a parcel left the warehouse or came back to it.
pub table Direction | noun: Str {
  sent              | "shipment"
  back              | "return"
}

pub data Parcel { parcel: Name, items: Items }
pub data Label { parcel: Name }
pub data PaidBack { items: Counts }

pub type Event =
  | pay
  | ship(Parcel)
  | ship_rest(Label)  // Ships every unit that's still waiting.
  | cancel            // Cancels every unit that's still waiting.
  | take_back(Parcel)
  | refund  // Pays back every canceled or returned unit that hasn't been.
  | confirm_shipment(Parcel)
  | confirm_return(Parcel)
  | confirm_refund(PaidBack)

pub Event is Json {
  tag = :member("type")
  take_back as "return"
}

// One line of an events file.
pub data Notice { order: Name, event: format.Flat<Event> }
pub Notice is Json

// What the shop has to do because of an event. Only the old module, which doesn't count units,
// gives the last two.
pub type Instruction = ship(Parcel) | refund(Items) | ship_rest(Label) | refund_by_hand
pub Instruction is Json

// An event that earns a refund.
pub type RefundCause = take_back(Parcel) | cancel
pub RefundCause is Json { take_back as "return" }

// What a person has looked up: a parcel's whole contents, or all the units paid back so far.
pub type Confirmation = shipment(Parcel) | take_back(Parcel) | refund(Counts)
pub Confirmation is Json { take_back as "return" }

pub fn parcel_of(confirmation: Confirmation, direction: Direction) -> read Parcel? {
  match confirmation {
    :shipment(found) if direction is :sent => found
    :take_back(found) if direction is :back => found
    else => none
  }
}

pub fn Event.confirmation(self) -> Confirmation? {
  match self {
    :confirm_shipment(sent) => :shipment(sent)
    :confirm_return(back) => :take_back(back)
    :confirm_refund(paid_back) => :refund(paid_back.items)
    :pay | :ship(_) | :ship_rest(_) | :cancel | :take_back(_) | :refund => none
  }
}
