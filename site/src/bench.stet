// The player's work, which the browser keeps from one visit to the next.
import json { Json }
import storage
import extra/undo
import ./bowls { Bowl }
import ./gold { Gold, Move, Tool }

data Work { gold: Gold }
Work is Json

// Undo mustn't take back what was done in another tab.
live saved =
  storage.slot("work", Work { gold: Gold.as_mended() }, on.outside_change: @history.clear())

var history = undo.History<Gold>.new()

pub var tool = Tool.brush

pub live gold = @saved.value.gold
pub live can_undo = @history.can_undo()

pub fn pick_up(tool: Tool) { @tool = tool }

// Returns false if there's no dab to paint with or to scrape off.
pub fn make(move: Move) -> Bool {
  before = @gold
  is_made = @saved.change(it => it.gold.make(move))
  if is_made { @history.record(before) }
  is_made
}

pub fn scrape_bare(bowl: Bowl) {
  @history.record(@gold)
  @saved.change(it => it.gold.scrape_bare(bowl))
}

pub fn start_over() {
  @history.record(@gold)
  put_back(Gold.as_mended())
}

pub fn undo_last() {
  var earlier = copy @gold
  if @history.undo(edit earlier) { put_back(earlier) }
}

fn put_back(gold: Gold) { @saved.change(it => it.gold = copy gold) }
