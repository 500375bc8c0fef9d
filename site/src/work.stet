// The player's work as it's saved, and the rules for changing it.
import json { Json }
import ./advice { advise }
import ./bowls { Bowl }
import ./gold { Dab, Gold, Move }
import ./rhythms { Preset, Rhythm }
import ./tunings { Tuning }

pub data Work { gold: Gold, rhythm: Rhythm, found: List<Preset> = [] }

pub Work is Json {
  is_saved = true
  version = 2
  fn upgrade(take old: WorkV1) -> Work {
    Work { gold: old.gold, rhythm: old.rhythm.rhythm(), found: old.found }
  }
}

// Work as it was saved when the six were the only rhythms.
data WorkV1 { gold: Gold, rhythm: Preset = :lilt, found: List<Preset> = [] }
pub WorkV1 is Json

pub fn Work.at_first() -> Work {
  Work { gold: Gold.as_mended(), rhythm: Preset.lilt.rhythm() }
}

pub fn Work.note_any_find(edit self) {
  claim identical(@gold, old @gold) and @rhythm == old @rhythm
  claim every preset: Preset {
    @found.has(preset)
      == ((old @found).has(preset) or (@rhythm.seal() == preset and @rhythm.is_in_time_with(@gold)))
  }

  seal = @rhythm.seal() else return
  if @rhythm.is_in_time_with(@gold) and not @found.has(seal) { @found.push(seal) }
}

// Makes a move that was suggested, unless the gold or the rhythm has changed so that it no longer
// is.
pub fn Work.take_suggestion(edit self, move: Move) {
  spec bowl = move.dab.bowl
  spec target = (old @rhythm).target(bowl)
  claim if advise(old @gold, bowl, target) == :make(move) {
    @gold == (old @gold).after(move)
  } else {
    identical(self, old self)
  }

  // Whatever was suggested, and for whatever work, gold that moves brings its bowl closer.
  claim identical(@gold, old @gold)
    or (@gold.rate(bowl) - target).abs() < ((old @gold).rate(bowl) - target).abs()

  if advise(@gold, move.dab.bowl, @rhythm.target(move.dab.bowl)) == :make(move) {
    @gold = @gold.after(move)
  }
}

// Gold that already lies as the tuning's does is left alone, so that it isn't taken for a change.
pub fn Work.bring_back(edit self, tuning: Tuning) {
  claim @rhythm == tuning.rhythm and every dab: Dab { @gold.heap(dab) == tuning.gold.heap(dab) }

  if not @gold.lies_as(tuning.gold) { @gold = tuning.gold }
  @rhythm = tuning.rhythm
}

pub fn Work.bring_back_bowl(edit self, bowl: Bowl, tuning: Tuning) {
  // The bowl has the tuning's gold, dab for dab, or else there's too little and nothing changes.
  claim if (old @gold).shortfall(bowl, tuning.gold) == 0 {
    every dab: Dab { dab.bowl != bowl or @gold.heap(dab) == tuning.gold.heap(dab) }
  } else {
    identical(self, old self)
  }

  claim @rhythm == old @rhythm
  claim every dab: Dab { dab.bowl == bowl or @gold.heap(dab) == (old @gold).heap(dab) }

  @gold.copy_bowl(bowl, tuning.gold)
}

// What Undo goes back to. Only Bring back changes the rhythm in a step, and `brought` is its
// rhythm.
pub data Step { before: Tuning, brought: Rhythm? = none }

pub fn Work.take_back(edit self, step: Step) {
  claim @gold == step.before.gold
  claim @rhythm == if step.brought == old @rhythm { step.before.rhythm } else { old @rhythm }

  @gold = step.before.gold
  if step.brought == @rhythm { @rhythm = step.before.rhythm }
}
