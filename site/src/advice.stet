// Suggests the dab that would bring a bowl's pulse closest to a target.
import ./bowls { Bowl }
import ./gold { Dab, Gold, Move, Tool }
import ./pulse { Rate }
import ./rhythms { is_in_time }

// A bowl is stuck when it's out of time, and no one dab would help.
pub type Advice = in_time | make(Move) | stuck

fn miss(gold: Gold, bowl: Bowl, target: Rate) -> Int {
  claim result == max(gold.rate(bowl) - target, target - gold.rate(bowl))

  (gold.rate(bowl) - target).abs()
}

// Scrapes come first so that they win a tie, which leaves more in the pot.
fn moves_on(bowl: Bowl) -> List<Move> {
  claim every move in result { move.dab.bowl == bowl }
  claim every spot in bowl.spots() {
    every tool: Tool { result.has(Move { tool, dab: Dab { bowl, spot } }) }
  }

  bowl.spots().map(spot => Move { tool: :scraper, dab: Dab { bowl, spot } })
    + bowl.spots().map(spot => Move { tool: :brush, dab: Dab { bowl, spot } })
}

pub fn advise(gold: Gold, bowl: Bowl, target: Rate) -> Advice {
  // A suggested dab always brings the pulse closer to the target.
  claim if result is :make(move) {
    (gold.after(move).rate(bowl) - target).abs() < (gold.rate(bowl) - target).abs()
  }

  // It's for this bowl, and it can be done.
  claim if result is :make(move) {
    move.dab.bowl == bowl and match move.tool {
      :brush => gold.pot > 0 and bowl.spots().has(move.dab.spot)
      :scraper => gold.dabs.has(move.dab)
    }
  }

  // No other move would do better, and there's a suggestion whenever one would help.
  claim every other in moves_on(bowl) {
    match result {
      :in_time => true
      :make(move) => miss(gold.after(move), bowl, target) <= miss(gold.after(other), bowl, target)
      :stuck => miss(gold, bowl, target) <= miss(gold.after(other), bowl, target)
    }
  }

  claim (result is :in_time) == is_in_time(gold.rate(bowl), target)
  claim terminates

  if is_in_time(gold.rate(bowl), target) { return :in_time }
  var advice = Advice.stuck, least_miss = miss(gold, bowl, target)
  moves = moves_on(bowl)
  for at, move in moves {
    invariant every tried in moves[..at] { least_miss <= miss(gold.after(tried), bowl, target) }
    invariant match advice {
      :in_time => false
      :make(best) => best.dab.bowl == bowl and least_miss == miss(gold.after(best), bowl, target)
      :stuck => least_miss == miss(gold, bowl, target)
    }

    new_miss = miss(gold.after(move), bowl, target)
    if new_miss < least_miss {
      advice = :make(move)
      least_miss = new_miss
    }
  }

  advice
}
