// The player's work, which the browser keeps from one visit to the next.
import storage
import ./advice { Advice, advise }
import ./bowls { Bowl }
import ./gold { Gold, Move }
import ./history
import ./rhythms { Rhythm }
import ./tunings { Tuning }
import ./work { Step, Work }

live saved = storage.slot("work", Work.at_first(), on.outside_change: history.hear_other_tab(@gold))

// This outlasts the next save, which moves the unreadable text to "work.unread".
pub var has_unread_notice = false

task notice_unread_work {
  run while @saved.is_unreadable

  @has_unread_notice = true
}

pub live gold: Gold = @saved.value.gold
pub live rhythm = @saved.value.rhythm
pub live tuning = Tuning { gold: @gold, rhythm: @rhythm }
pub live found = @saved.value.found
pub live is_in_rhythm = @rhythm.is_kept_by(@gold)

pub fn dismiss_unread_notice() { @has_unread_notice = false }
pub fn advice_for(bowl: Bowl) -> Advice { advise(@gold, bowl, @rhythm.target(bowl)) }

pub fn choose(rhythm: Rhythm) {
  look_for_news()
  save(it => it.rhythm = rhythm)
}

// News of another tab's save takes a moment to arrive, so a change starts by looking for one.
pub fn look_for_news() {
  was_unreadable = copy @saved.is_unreadable
  @saved.read_again()

  // The change will have saved over it before the task can notice.
  if @saved.is_unreadable and not was_unreadable { @has_unread_notice = true }
}

pub fn latest_tuning() -> Tuning {
  look_for_news()
  @tuning
}

fn save(change: pure fn(edit Work)) {
  @saved.change(it => {
    change(edit it)
    it.note_any_find()
  })

  history.note_own_save(@gold)
}

// Makes a change that Undo can take back. Returns false if it changed nothing.
fn change_work(change: pure fn(edit Work), brought: Rhythm? = none) -> ignorable Bool {
  before = latest_tuning()
  save(change)
  if @tuning == before { return false }
  history.record(Step { before, brought })
  true
}

// Returns false if there's no dab to paint with or to scrape off.
pub fn make(move: Move) -> Bool { change_work(it => it.gold.make(move)) }

// Returns false if the move is no longer its bowl's suggestion.
pub fn follow(move: Move) -> Bool { change_work(it => it.follow(move)) }

pub fn scrape_bare(bowl: Bowl) { change_work(it => it.gold.scrape_bare(bowl)) }
pub fn start_over() { change_work(it => it.gold = Gold.as_mended()) }

// This is always a step by itself, so it ends any stroke that's under way.
pub fn bring_back(tuning: Tuning) {
  history.end_all_strokes()
  change_work(it => it.bring_back(tuning), brought: tuning.rhythm)
}

// This is a step by itself too. Returns false if it moved no gold.
pub fn bring_back_bowl(bowl: Bowl, tuning: Tuning) -> Bool {
  history.end_all_strokes()
  change_work(it => it.bring_back_bowl(bowl, tuning))
}

pub fn undo_last() {
  step = history.take_last_step(latest_tuning()) else return
  save(it => it.take_back(step))
}
