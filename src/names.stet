// The names of files and folders: which are allowed, which clash, and how a clash is settled.
import unicode

const max_name_bytes = 255

// Anything longer after the last dot is taken to be part of the name.
const max_extension_bytes = 32

// Enough for " (999999)", which is more names than a folder can hold.
const number_bytes = 9

// A name that a request may give.
pub type GivenName = Text
  where is_allowed(it), "must be 1 to 255 bytes, with no slash, control character or outer space"

fn is_allowed(name: Str) -> Bool {
  may_be_stored(name) and not name.chars.any(char => unicode.category(char) == :control)
}

// Older rows may have a control character from beyond ASCII, and still have to load.
pub type Name = Text where may_be_stored(it)

fn may_be_stored(name: Str) -> Bool {
  1 <= name.size <= max_name_bytes
    and name != "."
    and name != ".."
    and unicode.trim(name).size == name.size
    and not name.bytes.any(byte => byte == '/' or byte < ' ' or byte == 0x7f)
}

// Two names clash if they have the same key.
pub fn key(name: Str) -> Text { unicode.name_key(name) }

// The names that are in use in one folder.
pub type Taken {
  pub readonly keys: Set<Text> = Set(),

  // For each name that has been numbered, the number to try next. Without it, many long names that
  // are cut to the same stem would take quadratic time.
  next_numbers: Map<Text, Int> = Map(),
}

pub fn Taken.new() -> Taken { Taken {} }

// Takes the name, or returns false if it clashes with one that's in use.
pub fn Taken.add(edit self, name: Str) -> Bool {
  claim result == not (old @keys).has(key(name))
  claim @keys.has(key(name))
  claim every other in old @keys { @keys.has(other) }

  @keys.add(key(name))
}

// Takes the first free name among "plan (2).txt", "plan (3).txt" and so on.
pub fn Taken.add_numbered(edit self, name: Name, keeps_extension: Bool) -> Name {
  claim not (old @keys).has(key(result))
  claim @keys.has(key(result))
  claim every other in old @keys { @keys.has(other) }

  (whole_stem, extension) = if keeps_extension { split_extension(name) } else { (name[..], "") }
  stem = whole_stem.first_bytes(max_name_bytes - number_bytes - extension.size)
  series = key("{stem}/{extension}")
  var number = @next_numbers.get(series) else 2
  loop {
    numbered: Name = "{stem} ({number}){extension}"
    number += 1
    if not @keys.has(key(numbered)) {
      @keys.add(key(numbered))
      @next_numbers[series] = number
      return numbered
    }
  }
}

// The extension includes its dot. A name such as ".profile" has none.
fn split_extension(name: Str) -> (Str, Str) {
  if name.find_last('.') is some(dot) and dot > 0 and name.size - dot <= max_extension_bytes {
    return (name[..dot], name[dot..])
  }

  (name, "")
}
