// Short ways for tests to write items and events.
import ./events { Count, Event, Items, Name, Parcel }

// Reads items such as "MUG=2 TEE=1".
pub fn items(text: Str) -> Items {
  var counts = Map<Name, Count>()
  for word in text.words() {
    (sku, some(count)) = word.cut('=') else panic("an item is SKU=COUNT")
    counts[sku] = count.to_int() else panic("an item is SKU=COUNT")
  }

  counts
}

pub fn ship(parcel: Str, contents: Str) -> Event {
  :ship(Parcel { parcel, items: items(contents) })
}

pub fn ship_rest(parcel: Str) -> Event { :ship_rest(events.Label { parcel }) }

pub fn take_back(parcel: Str, contents: Str) -> Event {
  :take_back(Parcel { parcel, items: items(contents) })
}
