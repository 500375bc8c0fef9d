// The player's work as it stands, and each change that the page can make to it.
import ./advice { Advice, advise }
import ./bowls { Bowl }
import ./gold { Gold, Move }
import ./history
import ./rhythms { Rhythm }
import ./saving
import ./tunings { Tuning }
import ./work { Step, Work }

pub live gold = saving.current.gold
pub live rhythm = saving.current.rhythm
pub live tuning = Tuning { gold: @gold, rhythm: @rhythm }
pub live found = saving.current.found
pub live is_in_time = @rhythm.is_in_time_with(@gold)

pub fn advice_for(bowl: Bowl) -> Advice { advise(@gold, bowl, @rhythm.target(bowl)) }

pub fn choose(rhythm: Rhythm) {
  saving.look_for_news()
  saving.save(it => it.rhythm = rhythm)
}

pub fn latest_tuning() -> Tuning {
  saving.look_for_news()
  @tuning
}

// Makes a change that Undo can take back. Returns false if it changed nothing. Dabs that are only
// put in another order count as a change, and Start over can do that.
fn change_work(change: pure fn(edit Work), brought: Rhythm? = none) -> ignorable Bool {
  before = latest_tuning()
  saving.save(change)
  if @gold.is_listed_as(before.gold) and @rhythm == before.rhythm { return false }
  history.record(Step { before, brought })
  true
}

// Returns false if there's no dab to paint with or to scrape off.
pub fn make(move: Move) -> Bool { change_work(it => it.gold.make(move)) }

// Returns false if the move is no longer its bowl's suggestion.
pub fn take_suggestion(move: Move) -> Bool { change_work(it => it.take_suggestion(move)) }

pub fn scrape_bare(bowl: Bowl) { change_work(it => it.gold.scrape_bare(bowl)) }
pub fn start_over() { change_work(it => it.gold = Gold.as_mended()) }

// This is always a step by itself, so it ends any stroke that's under way.
pub fn bring_back(tuning: Tuning) {
  history.end_all_strokes()
  change_work(it => it.bring_back(tuning), brought: tuning.rhythm)
}

// This is a step by itself too. Returns false if it moved no gold.
pub fn bring_back_bowl(bowl: Bowl, tuning: Tuning) -> Bool {
  history.end_all_strokes()
  change_work(it => it.bring_back_bowl(bowl, tuning))
}

pub fn undo_last() {
  step = history.take_last_step(latest_tuning()) else return
  saving.save(it => it.take_back(step))
}
