// Reads one item of a note, such as "2x mug", and works out which SKU it names.
import ./events { Counts, Name }
import ./notes { ends_in, is_bare, is_counted, meaning, units_in }

// A way of reading a note's items.
pub type Dialect =
  // Only "2 x MUG" and "MUG" are understood, and each word stands for itself. That's how the
  // command writes a note, and how earlier versions read one.
  | strict
  // So is what packers type, such as "2x mug", if its word means one of the order's SKUs.
  | lenient(skus: read Counts)

// A dialect, with its SKUs arranged so that a word can be looked up whatever its case.
pub type Catalog {
  pub readonly dialect: Dialect,
  by_lowercase: Map<Text, Str?>,  // It's none if several SKUs have that lowercase form.
}
  claim if @dialect is :lenient(skus) { is_index_of(@by_lowercase, skus.keys()) }

spec fn is_index_of(by_lowercase: Map<Text, Str?>, skus: [Name]) -> Bool {
  (every sku in skus { by_lowercase.has(sku.lower_ascii()) })
    and every lowercase, found in by_lowercase {
      any sku in skus {
        sku.lower_ascii() == lowercase and match found {
          some(only) => only == sku
            and every other in skus { other == sku or other.lower_ascii() != lowercase }
          none => any other in skus { other != sku and other.lower_ascii() == lowercase }
        }
      }
    }
}

pub fn Catalog.of(dialect: Dialect) -> Catalog {
  Catalog { dialect, by_lowercase: if dialect is :lenient(skus) { index(skus) } else { Map() } }
}

fn index(skus: Counts) -> Map<Text, Str?> {
  claim is_index_of(result, skus.keys())

  var by_lowercase = Map<Text, Str?>()
  by_lowercase.reserve(skus.size)
  for sku, _ in skus {
    invariant is_index_of(by_lowercase, skus.keys()[..skus.size - _rest.size()])

    lowercase = sku.lower_ascii()
    by_lowercase[lowercase] = if by_lowercase.has(lowercase) { none } else { sku }
  }

  by_lowercase
}

// Finds the one of the order's SKUs that the word means. The strict dialect knows of none.
fn Catalog.find_sku(self, word: Str) -> Str? {
  claim (result else word) == meaning(word, @dialect)
  claim (result is not none) == (@dialect is :lenient(skus) and skus.has(result else word))

  :lenient(skus) = @dialect else return none
  if skus.has(word) { return word }
  try @by_lowercase.get(word.lower_ascii())
}

pub type Item =
  | bare(sku: Str)
  | counted(count: Int?, sku: Str)  // The count is none if it's too large for an Int.
  | unclear

// Whether the item says just what the text does.
pub spec fn is_read_as(text: [u8], dialect: Dialect, item: Item) -> Bool {
  (item is :counted(_, _)) == is_counted(text, dialect) and every name: Name {
    is_bare(text, name, dialect) == (item is :bare(sku) and sku == name)
      and (if item is :counted(_, sku) { ends_in(text, name, dialect) == (sku == name) })
      and match item {
        :bare(sku) => units_in(text, name, dialect) == Int(sku == name)
        :counted(some(count), sku) => units_in(text, name, dialect)
          == if sku == name { count } else { 0 }
        :counted(none, sku) => if sku == name {
          units_in(text, name, dialect) > Int.max_value()
        } else {
          units_in(text, name, dialect) == 0
        }
        :unclear => units_in(text, name, dialect) == 0
      }
  }
}

pub fn Catalog.read(self, item: Str) -> Item {
  claim is_read_as(item, @dialect, result)

  words = item.words().list()
  word = words.last() else return :unclear
  if words.size == 1 { return :bare(@find_sku(word) else word) }
  digits = read_count(words) else return :unclear
  if @find_sku(word) is some(sku) { return :counted(digits.to_int(), sku) }
  if words is [_, "x", _] { :counted(digits.to_int(), word) } else { :unclear }
}

fn read_count(words: [Str]) -> Str? {
  digits = match words {
    [number, "x" | "X", _] => number
    [number, _] => number.strip_suffix("x") else number.strip_suffix("X") else number
    else => return none
  }

  if not digits.is_empty() and digits.bytes.all(byte => byte.is_digit()) { digits } else { none }
}
