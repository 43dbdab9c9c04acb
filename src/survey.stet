// What the statistics are made from.
import time { YearMonth }
import unicode

pub type Name = Text where is_name(it), "must be 1 to 100 characters, with no space at either end"

fn is_name(text: Str) -> Bool {
  1 <= text.char_count() <= 100
    and unicode.trim(text) == text
    and not text.char_list().any(char => char.is_unsafe_to_print())
}

pub data Hotel { name: Name, district: Name, class: Name }

// One hotel's guest nights in a month. The largest hotels in the world have under a twentieth of
// this.
pub type Nights = Int where 0 <= it <= 10_000_000

// The finest grouping that a table can make. No table tells apart the returns of one block.
pub data Block { month: YearMonth, district: Name, class: Name }

// `hotel` is the hotel's id.
pub data Return { hotel: Text, block: Block, nights: Nights }

// A district and class under which this hotel has had guests, in some month's return.
pub data Stint { hotel: Text, district: Name, class: Name }

// Names that differ only in case, in their spaces or in invisible characters have the same key.
pub fn key_of(name: Str) -> Text {
  var visible = ""
  for char in name.chars {
    if not unicode.is_default_ignorable(char) { visible.push_char(char) }
  }

  unicode.name_key(unicode.words(visible).join(" "))
}

// `Name` doesn't ask this, since an earlier build may have stored a name that's all invisible.
pub type TypedName = Name
  where key_of(it) != "", "must be 1 to 100 characters, with no space at either end"
