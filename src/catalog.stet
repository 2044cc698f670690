// Reads one item of a note, such as "2x mug", and works out which SKU it names.
import ./events { Counts, Name }
import ./notes { is_bare, is_counted, spelling, units_in }

// An order's SKUs, arranged so that a word can be looked up whatever its case.
pub type Catalog {
  pub readonly skus: read Counts,
  by_lowercase: Map<Text, Str?>,  // It's none if several SKUs have that lowercase form.
}
  claim is_index_of(@by_lowercase, @skus.keys())

spec fn is_index_of(by_lowercase: Map<Text, Str?>, skus: [Name]) -> Bool {
  (every sku in skus { by_lowercase.has(sku.lower_ascii()) })
    and every lowercase, found in by_lowercase {
      any sku in skus {
        sku.lower_ascii() == lowercase and match found {
          some(only) => only == sku
            and every other in skus { other == sku or other.lower_ascii() != lowercase }
          none => any other in skus { other != sku and other.lower_ascii() == lowercase }
        }
      }
    }
}

pub fn Catalog.of(skus: Counts) -> Catalog { Catalog { skus, by_lowercase: index(skus) } }

fn index(skus: Counts) -> Map<Text, Str?> {
  claim is_index_of(result, skus.keys())

  var by_lowercase = Map<Text, Str?>()
  by_lowercase.reserve(skus.size)
  for sku, _ in skus {
    invariant is_index_of(by_lowercase, skus.keys()[..skus.size - _rest.size()])

    lowercase = sku.lower_ascii()
    by_lowercase[lowercase] = if by_lowercase.has(lowercase) { none } else { sku }
  }

  by_lowercase
}

// Returns the word itself if it means none of the SKUs.
fn Catalog.spell(self, word: Str) -> Str {
  claim result == spelling(word, @skus)

  if @skus.has(word) { return word }
  if @by_lowercase.get(word.lower_ascii()) is some(some(only)) { only } else { word }
}

pub type Item =
  | bare(sku: Str)
  | counted(count: Int?, sku: Str)  // The count is none if it's too large for an Int.
  | unclear

pub fn Catalog.read(self, item: Str) -> Item {
  claim (result is :counted(_, _)) == is_counted(item, @skus)
  claim every name: Name {
    is_bare(item, name, @skus) == (result is :bare(sku) and sku == name) and match result {
      :bare(sku) => units_in(item, name, @skus) == Int(sku == name)
      :counted(some(count), sku) => units_in(item, name, @skus)
        == if sku == name { count } else { 0 }
      :counted(none, sku) => if sku == name {
        units_in(item, name, @skus) > Int.max_value()
      } else {
        units_in(item, name, @skus) == 0
      }
      :unclear => units_in(item, name, @skus) == 0
    }
  }

  words = item.words().list()
  if words is [word] { return :bare(@spell(word)) }
  digits = read_count(words) else return :unclear
  sku = @spell(words[words.size - 1])
  if words is [_, "x", _] or @skus.has(sku) { :counted(digits.to_int(), sku) } else { :unclear }
}

fn read_count(words: [Str]) -> Str? {
  digits = match words {
    [number, "x" | "X", _] => number
    [number, _] => number.strip_suffix("x") else number.strip_suffix("X") else number
    else => return none
  }

  if not digits.is_empty() and digits.bytes.all(byte => byte.is_digit()) { digits } else { none }
}
