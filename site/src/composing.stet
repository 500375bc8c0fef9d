// Reads a rhythm of one's own from what was typed.
import ./bowls { Bowl }
import ./rhythms { Count, Rhythm, Tempo, fastest_target }

pub data Settings { dusk: Text, tide: Text, frost: Text, tempo: Text }

pub type Flaw = bad_count(Bowl) | bad_tempo | too_fast(bowl: Bowl, target: Int)

pub fn Flaw.in_words(self) -> Text {
  match self {
    :bad_count(bowl) => "{bowl.title}'s pulses in a bar must be a whole number from 1 to 9."
    :bad_tempo => "The bars a minute must be a whole number from 10 to 60."
    :too_fast(bowl, target) =>
      "{bowl.title} would aim for {target}, and no bowl may pass {fastest_target}."
  }
}

pub fn Settings.of(rhythm: Rhythm) -> Settings {
  Settings {
    dusk: "{rhythm.dusk}",
    tide: "{rhythm.tide}",
    frost: "{rhythm.frost}",
    tempo: "{rhythm.tempo}",
  }
}

fn whole_number(typed: Str) -> Int? { typed.trim().to_int() }

fn read_count(typed: Str, bowl: Bowl) -> Count {
  number = whole_number(typed) else fail Flaw.bad_count(bowl)
  Count.of(number) else fail Flaw.bad_count(bowl)
}

fn read_tempo(typed: Str) -> Tempo {
  number = whole_number(typed) else fail Flaw.bad_tempo
  Tempo.of(number) else fail Flaw.bad_tempo
}

fn check_target(bowl: Bowl, target: Int) {
  if target > fastest_target { fail Flaw.too_fast(bowl, target) }
}

pub fn Settings.rhythm(self) -> Rhythm fails Flaw {
  // Just what the rules allow is accepted, and it's kept as it was typed.
  claim succeeds
    == (whole_number(@tempo) is some(bars)
      and 10 <= bars <= 60
      and is_allowed(@dusk, bars)
      and is_allowed(@tide, bars)
      and is_allowed(@frost, bars))
  claim if succeeds {
    whole_number(@dusk) == result.dusk
      and whole_number(@tide) == result.tide
      and whole_number(@frost) == result.frost
      and whole_number(@tempo) == result.tempo
  }

  dusk = read_count(@dusk, :dusk)
  tide = read_count(@tide, :tide)
  frost = read_count(@frost, :frost)
  tempo = read_tempo(@tempo)
  check_target(:dusk, dusk * tempo)
  check_target(:tide, tide * tempo)
  check_target(:frost, frost * tempo)
  Rhythm { dusk, tide, frost, tempo }
}

spec fn is_allowed(typed: Str, bars: Int) -> Bool {
  whole_number(typed) is some(count) and 1 <= count <= 9 and count * bars <= 180
}

test "the settings that a rhythm starts from give it back" (rhythm: Rhythm) {
  expect Settings.of(rhythm).rhythm() == rhythm
}

expect Settings { dusk: " 3 ", tide: "9", frost: "7", tempo: "25" }.rhythm() fails Flaw.too_fast(
  :tide,
  225,
)
