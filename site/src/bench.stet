// The player's work, which the browser keeps from one visit to the next.
import json { Json }
import storage
import extra/undo
import ./advice { Advice, advise }
import ./bowls { Bowl }
import ./gold { Gold, Move, Tool }
import ./rhythms { Rhythm }

data Work { gold: Gold, rhythm: Rhythm = :lilt, found: List<Rhythm> = [] }
Work is Json

fn Work.note_any_find(edit self) {
  if @rhythm.is_kept_by(@gold) and not @found.has(@rhythm) { @found.push(@rhythm) }
}

live saved =
  storage.slot("work", Work { gold: Gold.as_mended() }, on.outside_change: hear_other_tab())

var history = undo.History<Gold>.new()

// The gold as this tab's last change left it.
var own_gold: Gold? = none

// Undo mustn't take back what another tab did to the gold. Its other changes are no threat.
fn hear_other_tab() {
  if @own_gold != @gold { @history.clear() }
}

pub var tool = Tool.brush
pub var wants_advice = true

pub live gold = @saved.value.gold
pub live rhythm = @saved.value.rhythm
pub live found = @saved.value.found
pub live is_in_rhythm = @rhythm.is_kept_by(@gold)
pub live can_undo = @history.can_undo()

pub fn pick_up(tool: Tool) { @tool = tool }
pub fn want_advice(is_wanted: Bool) { @wants_advice = is_wanted }
pub fn advice_for(bowl: Bowl) -> Advice { advise(@gold, bowl, @rhythm.target(bowl)) }

pub fn choose(rhythm: Rhythm) {
  @saved.change(it => {
    it.rhythm = rhythm
    it.note_any_find()
  })
}

// News of another tab's save takes a moment to arrive, so a change starts by looking for one.
fn latest_gold() -> Gold {
  @saved.read_again()
  @gold
}

fn change_gold(change: pure fn(edit Gold)) {
  @saved.change(it => {
    change(edit it.gold)
    it.note_any_find()
  })

  @own_gold = @gold
}

// Returns false if there's no dab to paint with or to scrape off.
pub fn make(move: Move) -> Bool {
  before = latest_gold()
  change_gold(it => it.make(move))
  if @gold == before { return false }
  @history.record(before)
  true
}

pub fn scrape_bare(bowl: Bowl) {
  before = latest_gold()
  @history.record(before)
  change_gold(it => it.scrape_bare(bowl))
}

pub fn start_over() {
  before = latest_gold()
  @history.record(before)
  change_gold(it => it = Gold.as_mended())
}

pub fn undo_last() {
  var earlier = latest_gold()
  if @history.undo(edit earlier) { change_gold(it => it = copy earlier) }
}
