// Short ways for tests to write items, events and old records.
import ./events { Count, Counts, Event, Items, Name, PaidBack, Parcel }
import ./old_workflow { Record }

// Reads items such as "MUG=2 TEE=1".
pub fn items(text: Str) -> Items { read_counts(text) }

fn read_counts(text: Str) -> Counts {
  var counts = Map<Name, Count>()
  for word in text.words() {
    (sku, some(count)) = word.cut('=') else panic("an item is SKU=COUNT")
    counts[sku] = count.to_int() else panic("an item is SKU=COUNT")
  }

  counts
}

pub fn ship(parcel: Str, contents: Str) -> Event {
  :ship(Parcel { parcel, items: items(contents) })
}

pub fn ship_rest(parcel: Str) -> Event { :ship_rest(events.Label { parcel }) }

pub fn take_back(parcel: Str, contents: Str) -> Event {
  :take_back(Parcel { parcel, items: items(contents) })
}

// `flags` has the names of those that are set, as in "paid partial".
pub fn old_record(lines: Str, flags: Str, notes: [Str] = []) -> Record {
  names = flags.words().list()
  Record {
    lines: items(lines),
    paid: names.has("paid"),
    partial: names.has("partial"),
    shipped: names.has("shipped"),
    canceled: names.has("canceled"),
    returned: names.has("returned"),
    refunded: names.has("refunded"),
    notes: notes.map(note => "{note}"),
  }
}

pub fn partly_shipped(lines: Str, contents: Str) -> Record {
  old_record(lines, "paid partial", ["shipped P1: {contents}"])
}

pub fn packed(label: Str, contents: Str) -> Parcel {
  Parcel { parcel: label, items: items(contents) }
}

pub fn confirm_shipment(label: Str, contents: Str) -> Event {
  :confirm_shipment(packed(label, contents))
}

pub fn confirm_return(label: Str, contents: Str) -> Event {
  :confirm_return(packed(label, contents))
}

pub fn confirm_refund(units: Str) -> Event {
  :confirm_refund(PaidBack { items: read_counts(units) })
}
