// The player's work, which the browser keeps from one visit to the next.
import storage
import extra/undo
import ./advice { Advice, advise }
import ./bowls { Bowl }
import ./gold { Gold, Move }
import ./rhythms { Rhythm }
import ./tunings { Tuning }
import ./work { Step, Work }

live saved = storage.slot("work", Work.at_first(), on.outside_change: hear_other_tab())

// This outlasts the next save, which moves the unreadable text to "work.unread".
pub var has_unread_notice = false

task notice_unread_work {
  run while @saved.is_unreadable

  @has_unread_notice = true
}

var history = undo.History<Step>.new()

// The bowls that have a stroke under way. All that's done until the last one ends is a single step,
// which is recorded at its first change. If another tab then empties the history, it isn't recorded
// again, since Undo would take back only a part.
var strokes = Set<Bowl>()
var is_mid_step = false

// The gold as this tab's last change left it.
var own_gold: Gold? = none

// Undo mustn't take back what another tab did to the gold. Its other changes are no threat.
fn hear_other_tab() {
  if @own_gold != @gold { @history.clear() }
}

pub live gold = @saved.value.gold
pub live rhythm = @saved.value.rhythm
pub live tuning = Tuning { gold: @gold, rhythm: @rhythm }
pub live found = @saved.value.found
pub live is_in_rhythm = @rhythm.is_kept_by(@gold)
pub live can_undo = @history.can_undo()

pub fn dismiss_unread_notice() { @has_unread_notice = false }
pub fn advice_for(bowl: Bowl) -> Advice { advise(@gold, bowl, @rhythm.target(bowl)) }

pub fn choose(rhythm: Rhythm) {
  look_for_news()
  @saved.change(it => {
    it.rhythm = rhythm
    it.note_any_find()
  })
}

// News of another tab's save takes a moment to arrive, so a change starts by looking for one.
pub fn look_for_news() {
  was_unreadable = copy @saved.is_unreadable
  @saved.read_again()

  // The change will have saved over it before the task can notice.
  if @saved.is_unreadable and not was_unreadable { @has_unread_notice = true }
}

pub fn latest_tuning() -> Tuning {
  look_for_news()
  @tuning
}

fn save(change: pure fn(edit Work)) {
  @saved.change(it => {
    change(edit it)
    it.note_any_find()
  })

  @own_gold = @gold
}

// Makes a change that Undo can take back. Returns false if it moved no gold.
fn change_gold(change: pure fn(edit Work)) -> ignorable Bool {
  before = latest_tuning()
  save(change)
  if @gold == before.gold { return false }
  if not @is_mid_step { @history.record(Step { before }) }
  @is_mid_step = not @strokes.is_empty()
  true
}

pub fn begin_stroke(bowl: Bowl) { @strokes.add(bowl) }
pub fn has_stroke(bowl: Bowl) -> Bool { @strokes.has(bowl) }

pub fn end_stroke(bowl: Bowl) {
  _ = @strokes.swap_remove(bowl)
  if @strokes.is_empty() { @is_mid_step = false }
}

fn end_all_strokes() {
  for bowl in Bowl.all { end_stroke(bowl) }
}

// Returns false if there's no dab to paint with or to scrape off.
pub fn make(move: Move) -> Bool { change_gold(it => it.gold.make(move)) }

// Returns false if the move is no longer its bowl's suggestion.
pub fn follow(move: Move) -> Bool { change_gold(it => it.follow(move)) }

pub fn scrape_bare(bowl: Bowl) { change_gold(it => it.gold.scrape_bare(bowl)) }
pub fn start_over() { change_gold(it => it.gold = Gold.as_mended()) }

// This is always a step by itself, so it ends any stroke that's under way.
pub fn bring_back(tuning: Tuning) {
  end_all_strokes()
  before = latest_tuning()
  save(it => it.bring_back(tuning))
  if @tuning != before { @history.record(Step { before, brought: tuning.rhythm }) }
}

// This is a step by itself too. Returns false if it moved no gold.
pub fn bring_back_bowl(bowl: Bowl, tuning: Tuning) -> Bool {
  end_all_strokes()
  change_gold(it => it.bring_back_bowl(bowl, tuning))
}

// This ends any stroke that's under way, or the rest of it would be a step of its own.
pub fn undo_last() {
  var step = Step { before: latest_tuning() }
  if not @history.undo(edit step) { return }
  end_all_strokes()
  save(it => it.take_back(step))
}
