// What the statistics are made from.
import time { YearMonth }
import unicode

pub type Name = Text where is_name(it), "must be 1 to 100 characters, with no space at either end"

fn is_name(text: Str) -> Bool {
  1 <= text.char_count() <= 100
    and unicode.trim(text) == text
    and not text.char_list().any(char => char.is_unsafe_to_print())
}

pub data Hotel { name: Name, district: Name, class: Name }

// One hotel's guest nights in a month. The largest hotels in the world have under a twentieth of
// this.
pub type Nights = Int where 0 <= it <= 10_000_000

// The finest grouping that a table can make. No table tells apart the returns of one block.
pub data Block { month: YearMonth, district: Name, class: Name }

// `hotel` is the hotel's id.
pub data Return { hotel: Text, block: Block, nights: Nights }
