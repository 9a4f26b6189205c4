// Players' names. Everyone sees them and commands use them, so each has to mean just one person.
import ./refusal { Refusal }
import ./ring { Pass, Ribbon, Side }
import ./villagers

const max_name_size = 16

// Words that a newcomer might type by mistake, or that could mislead in the news.
const reserved: List<Text> = ["help", "look", "quit", "take", "who", "you", "note", "nobody"]

pub fn same(name: Str, other: Str) -> Bool { name.equals_no_case_ascii(other) }

// Whether a name is one plain word, which isn't a villager's.
pub spec fn is_unmistakable(name: Str) -> Bool {
  name.size >= 2
    and (every byte in name.bytes { byte is 'a'..='z' | 'A'..='Z' | '0'..='9' })
    and every ribbon: Ribbon { not name.equals_no_case_ascii(villagers.minder(ribbon)) }
}

// A single letter isn't a name, since it stands for a ribbon.
pub fn check(name: Str) fails Refusal {
  claim if succeeds { is_unmistakable(name) }

  is_well_formed = 2 <= name.size <= max_name_size
    and name[0].is_letter()
    and name.bytes.all(byte => byte.is_letter() or byte.is_digit())
  if not is_well_formed { fail Refusal.bad_name }

  word = name.lower_ascii()
  has_meaning = reserved.has(word)
    or Ribbon.from_name(word) is not none
    or villagers.ribbon_minded_by(word) is not none
    or Side.from_name(word) is not none
    or Pass.from_name(word) is not none
  if has_meaning { fail Refusal.name_taken }
}

// Joins items as a sentence would: "Ann, Bob and Cy".
pub fn in_words(items: [Text]) -> Text {
  last = items.last() else return "nobody"
  if items.size == 1 { last } else { "{items[..items.size - 1].join(", ")} and {last}" }
}

expect in_words(["Ann"]) == "Ann"
expect in_words(["Ann", "Bob", "Cy"]) == "Ann, Bob and Cy"
expect check(each("", "A", "Ann Lee", "7up", "Zoë", "abcdefghijklmnopq")) fails :bad_name
expect check(each("Left", "GOLD", "over", "help", "hodge")) fails :name_taken
