// Where all the gold is: on the bowls' seams, or in the pot.
import json { Json }
import ./bowls { Bowl }
import ./pulse { Rate, Spot }

pub const all_dabs = 108

pub data Dab { bowl: Bowl, spot: Spot }
pub Dab is Json

pub type Tool = brush | scraper

// The brush puts one dab on a spot, and the scraper takes one off.
pub data Move { tool: Tool, dab: Dab }

pub type Gold { pub readonly pot: Size, pub readonly dabs: List<Dab> }
  // No gold is ever made or lost.
  claim @pot == all_dabs - @dabs.size
  // Gold lies only on seams.
  claim every dab in @dabs { is_on_a_seam(dab) }

pub Gold is Json

fn is_on_a_seam(dab: Dab) -> Bool {
  claim result == any spot in dab.bowl.spots() { spot == dab.spot }

  dab.bowl.spots().has(dab.spot)
}

// All the gold is in the pot.
pub fn Gold.new() -> Gold {
  claim result.pot == 108 and result.dabs.is_empty()

  Gold { pot: all_dabs, dabs: [] }
}

// These dabs are on the bowls, and the rest are in the pot.
pub fn Gold.of(dabs: [Dab]) -> Gold? {
  claim (result is not none) == (dabs.size <= 108 and every dab in dabs { is_on_a_seam(dab) })
  claim if result is some(gold) { gold.dabs == dabs }

  if dabs.size > all_dabs or not dabs.all(is_on_a_seam) { return none }
  Gold { pot: all_dabs - dabs.size, dabs }
}

// The bowls as their mender left them, with a dab on every fourth spot.
pub fn Gold.as_mended() -> Gold {
  var gold = Gold()
  for bowl in Bowl.all {
    for i, spot in bowl.spots() {
      if i % 4 == 0 { gold.paint(Dab { bowl, spot }) }
    }
  }

  gold
}

// How many dabs are heaped on one spot.
pub fn Gold.heap(self, dab: Dab) -> Int { @dabs.count(it => it == dab) }

// Gold can be the same in two ways. This one, which is what `==` asks too, needs the same dabs in
// the same order. Undo and Start over go by it, though the player can't see that order.
pub fn Gold.is_listed_as(self, other: Gold) -> Bool {
  claim result == (self == other)
  claim if result { @lies_as(other) }

  @dabs == other.dabs
}

// This one needs only the same heap on each spot, whatever order the dabs were painted in. The
// shelf, Bring back and a link's offer go by it.
pub fn Gold.lies_as(self, other: Gold) -> Bool {
  claim result == every dab: Dab { @heap(dab) == other.heap(dab) }

  (@dabs + other.dabs).all(dab => @heap(dab) == other.heap(dab))
}

// As `lies_as`, for the spots of just one bowl.
pub fn Gold.lies_as_on(self, bowl: Bowl, other: Gold) -> Bool {
  claim result == every dab: Dab { dab.bowl != bowl or @heap(dab) == other.heap(dab) }

  (@dabs + other.dabs).all(dab => dab.bowl != bowl or @heap(dab) == other.heap(dab))
}

// The spot of each dab that's on a bowl.
pub fn Gold.on(self, bowl: Bowl) -> List<Spot> {
  @dabs.filter(dab => dab.bowl == bowl).map(dab => dab.spot)
}

pub fn Gold.rate(self, bowl: Bowl) -> Rate {
  claim if not @dabs.any(dab => dab.bowl == bowl) { result == 0 }

  // Every dab on this bowl counts, and none on another.
  claim result == pulse.rate(@dabs.filter(dab => dab.bowl == bowl).map(dab => dab.spot))
  claim terminates

  pulse.rate(@on(bowl))
}

pub fn Gold.heavy_side(self, bowl: Bowl) -> F64? {
  // A bowl has still points to draw exactly when it pulses.
  claim (result is none) == (@rate(bowl) == 0)

  pulse.heavy_side(@on(bowl))
}

fn Gold.paint(edit self, dab: Dab) -> ignorable Bool {
  if @pot == 0 or not is_on_a_seam(dab) { return false }
  @pot -= 1
  @dabs.push(dab)
  true
}

fn Gold.scrape(edit self, dab: Dab) -> Bool {
  claim every other: Bowl { other == dab.bowl or @on(other) == (old self).on(other) }

  index = @dabs.find(dab) else return false
  _ = @dabs.remove(index)
  @pot += 1
  true
}

// Returns false, and changes nothing, if there's no dab to paint with or to scrape off.
pub fn Gold.make(edit self, move: Move) -> ignorable Bool {
  claim match move.tool {
    :brush => result == (old @pot > 0 and is_on_a_seam(move.dab))
    :scraper => result == (old @dabs).has(move.dab)
  }

  // One whole dab goes from the pot to the spot, or from the spot to the pot, and no other moves.
  claim if result {
    match move.tool {
      :brush => @pot == old @pot - 1 and @dabs == old @dabs + [move.dab]
      :scraper => @pot == old @pot + 1 and is_permutation(@dabs + [move.dab], old @dabs)
    }
  }

  claim if not result { identical(self, old self) }

  // Work on one bowl never puts another out of time.
  claim every other: Bowl {
    other == move.dab.bowl or @rate(other) == (old self).rate(other)
  }

  match move.tool {
    :brush => @paint(move.dab)
    :scraper => @scrape(move.dab)
  }
}

// The gold as a move would leave it.
pub fn Gold.after(self, move: Move) -> Gold {
  // Suggestions are judged by this, so it has to be just what making the move does.
  claim match move.tool {
    :brush if @pot > 0 and is_on_a_seam(move.dab) => result.dabs == @dabs + [move.dab]
    :scraper if @dabs.has(move.dab) => is_permutation(result.dabs + [move.dab], @dabs)
    else => identical(result, self)
  }

  var gold = copy self
  gold.make(move)
  gold
}

pub fn Gold.scrape_bare(edit self, bowl: Bowl) {
  claim @dabs == (old @dabs).filter(dab => dab.bowl != bowl)
  claim @rate(bowl) == 0

  @dabs.retain(dab => dab.bowl != bowl)
  @pot = all_dabs - @dabs.size
}

// How many more dabs the pot would need, to give a bowl the gold that `source` has on it.
pub fn Gold.shortfall(self, bowl: Bowl, source: Gold) -> Int {
  spec needed = @dabs.count(dab => dab.bowl != bowl) + source.dabs.count(dab => dab.bowl == bowl)
  claim result == if needed > 108 { needed - 108 } else { 0 }

  max(source.on(bowl).size - @on(bowl).size - @pot, 0)
}

// Gives a bowl the gold that `source` has on it, unless there isn't enough. Gold that already lies
// that way is left alone, so that it isn't taken for a change.
pub fn Gold.copy_bowl(edit self, bowl: Bowl, source: Gold) {
  spec is_enough = (old self).shortfall(bowl, source) == 0
  claim if is_enough {
    every dab: Dab { dab.bowl != bowl or @heap(dab) == source.heap(dab) }
  }

  claim if not is_enough or (old self).lies_as_on(bowl, source) { identical(self, old self) }

  // However short of gold it is, no other bowl gains or loses a dab.
  claim every dab: Dab { dab.bowl == bowl or @heap(dab) == (old self).heap(dab) }

  if @lies_as_on(bowl, source) or @shortfall(bowl, source) > 0 { return }

  // The mender's dabs go bowl by bowl too, so once they're back, they're listed as at first.
  @dabs = @dabs.filter(dab => Int(dab.bowl) < Int(bowl))
    + source.dabs.filter(dab => dab.bowl == bowl)
    + @dabs.filter(dab => Int(dab.bowl) > Int(bowl))
  @pot = all_dabs - @dabs.size
}
