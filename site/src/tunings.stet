// What the shelf and a link hold, and the rules for adding to the shelf.
import json { Json }
import unicode
import ./gold { Dab, Gold }
import ./rhythms { Rhythm }

pub data Tuning { gold: Gold, rhythm: Rhythm }
pub Tuning is Json

pub fn Tuning.is_in_time(self) -> Bool { @rhythm.is_in_time_with(@gold) }

pub fn Tuning.matches(self, other: Tuning) -> Bool {
  @rhythm == other.rhythm and @gold.lies_as(other.gold)
}

pub const longest_name = 30

// One character can carry any number of accents, and a link has to hold the name. This is room for
// thirty of the longest emoji.
const most_name_bytes = 1050

pub type Name = Text
  where it.size <= most_name_bytes
    and unicode.trim(it) == it
    and 1 <= unicode.grapheme_count(it) <= longest_name

pub const shelf_size = 12

// A newer tuning has a higher `number`. A clock wouldn't do, since it can be set back.
pub data Kept { name: Name, tuning: Tuning, number: Size }
pub Kept is Json { is_saved = true }

// Whether only Undo could bring `gold` back, once `offered` has replaced it.
pub fn would_lose(gold: Gold, offered: Gold, shelf: [Kept]) -> Bool {
  claim result
    == (has_other_heaps(gold, offered)
      and has_other_heaps(gold, Gold.as_mended())
      and every kept in shelf { has_other_heaps(gold, kept.tuning.gold) })

  not gold.lies_as(offered)
    and not gold.lies_as(Gold.as_mended())
    and not shelf.any(kept => gold.lies_as(kept.tuning.gold))
}

spec fn has_other_heaps(a: Gold, b: Gold) -> Bool {
  any dab: Dab { a.heap(dab) != b.heap(dab) }
}

pub type Refusal = no_name | long_name | name_taken(Text) | full | not_saved

pub fn Refusal.in_words(self) -> Text {
  match self {
    :no_name => "Give it a name, of 1 to {longest_name} characters."
    :long_name => "That name is too long. It can have up to {longest_name} characters."
    :name_taken(name) => "“{name}” is on the shelf already. Choose another name."
    :full => "The shelf is full, with {shelf_size} tunings. Remove one to make room."
    :not_saved => "This browser wouldn't save it, so it isn't on the shelf."
  }
}

fn is_same_name(a: Str, b: Str) -> Bool { unicode.name_key(a) == unicode.name_key(b) }

// The tuning as it's to be added to this shelf.
pub fn admit(shelf: [Kept], typed: Str, tuning: Tuning) -> Kept fails Refusal {
  spec name = unicode.trim(typed)
  claim succeeds
    == (not name.is_empty()
      and Name.of(name) is not none
      and shelf.size < 12
      and every kept in shelf { unicode.name_key(kept.name) != unicode.name_key(name) })
  claim if succeeds { result.name == name and result.tuning == tuning }
  claim if succeeds {
    every kept in shelf { kept.number < result.number }
  }

  trimmed = unicode.trim(typed)
  if trimmed.is_empty() { fail Refusal.no_name }
  new_name = Name.of(trimmed) else fail Refusal.long_name
  if shelf.first_where(kept => is_same_name(kept.name, new_name)) is some(kept) {
    fail Refusal.name_taken(kept.name)
  }

  if shelf.size >= shelf_size { fail Refusal.full }
  Kept { name: new_name, tuning, number: (shelf.map(kept => kept.number).max() else 0) + 1 }
}
