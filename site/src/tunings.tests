import ./helpers { paint }
import ./rhythms { Preset }

fn bare() -> Tuning { Tuning { gold: Gold(), rhythm: Preset.lilt.rhythm() } }
fn name_for(typed: Str) -> Text { admit([], typed, bare()).name }

test "a name has 1 to 30 characters, as they're seen, once the spaces round it are dropped" {
  letter = each("a", "é", "e\u{301}", "鐘", "🔔", "👩🏽‍❤️‍💋‍👨🏿")
  expect name_for(letter) == letter
  expect name_for("\u{a0} {letter.repeat(30)}\t") == letter.repeat(30)
  expect name_for(letter.repeat(31)) fails Refusal.long_name
}

expect name_for("") fails Refusal.no_name
expect name_for(" \u{3000} ") fails Refusal.no_name
expect name_for("e" + "\u{301}".repeat(525)) fails Refusal.long_name

test "a name is taken whatever its capitals, but not whatever its accents" {
  shelf = [admit([], "Été", bare())]
  expect admit(shelf, each("été", " ÉTÉ ", "e\u{301}te\u{301}"), bare()) fails Refusal.name_taken(
    "Été"
  )
  expect admit(shelf, "Ete", bare()).number == 2
}

fn painted(places: [Int]) -> Tuning {
  var gold = Gold()
  for place in places { gold.make(paint(:dusk, place)) }
  Tuning { ..bare(), gold }
}

test "tunings match if they have the same heaps and rhythm, in whatever order they were painted" {
  expect painted([0, 0, 1]).matches(painted([1, 0, 0]))
  expect not painted([0, 0, 1]).matches(painted([0, 1, 1]))
  expect not painted([0]).matches(painted([0, 1])) and not painted([0, 1]).matches(painted([0]))
  expect not bare()
    .matches(Tuning { ..bare(), rhythm: Rhythm { dusk: 4, tide: 6, frost: 8, tempo: 12 } })
}
