// This tab's steps of Undo, and the strokes that gather several changes into one step.
import extra/undo
import ./bowls { Bowl }
import ./gold { Gold }
import ./tunings { Tuning }
import ./work { Step }

var steps = undo.History<Step>.new()
pub live can_undo = @steps.can_undo()

// The bowls that have a stroke under way. All that's done until the last one ends is a single step,
// which is recorded at its first change. If another tab then empties the history, it isn't recorded
// again, since Undo would take back only a part.
var strokes = Set<Bowl>()
var is_mid_step = false

pub fn begin_stroke(bowl: Bowl) { @strokes.add(bowl) }
pub fn has_stroke(bowl: Bowl) -> Bool { @strokes.has(bowl) }

pub fn end_stroke(bowl: Bowl) {
  _ = @strokes.swap_remove(bowl)
  if @strokes.is_empty() { @is_mid_step = false }
}

pub fn end_all_strokes() {
  for bowl in Bowl.all { end_stroke(bowl) }
}

pub fn record(step: Step) {
  if not @is_mid_step { @steps.record(step) }
  @is_mid_step = not @strokes.is_empty()
}

// This ends any stroke that's under way, or the rest of it would be a step of its own.
pub fn take_last_step(now: Tuning) -> Step? {
  var step = Step { before: now }
  if not @steps.undo(edit step) { return none }
  end_all_strokes()
  step
}

// The gold as this tab last saved it.
var own_gold: Gold? = none

pub fn note_own_save(gold: Gold) { @own_gold = gold }

// Undo mustn't take back what another tab did to the gold, even if that only put the dabs in
// another order. Its other changes are no threat.
pub fn hear_other_tab(gold: Gold) {
  is_ours = @own_gold is some(own) and own.is_listed_as(gold)
  if not is_ours { @steps.clear() }
}
