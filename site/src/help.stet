// The dialog that explains the page.
import widgets/shortcuts
import ./keys
import ./modal

pub view Help(on.close) {
  <modal.Dialog class="help" title="How it works" on.close={on.close()}>
    <p>
      <strong>"The pulse. "</strong>
      "An even bowl has one pitch. Gold splits it in two, a hair apart, and they beat against each other."
    </p>
    <p>
      <strong>"Still points. "</strong>
      "A strike on a white diamond wakes only one of the two, so there's no pulse. "
      "It's deepest at the tips of the dotted petals. Rubbing wakes both."
    </p>
    <p>
      <strong>"Gold. "</strong>
      "Tap a seam to add a dab, or drag along it. A dab near the rim does a lot, and one on the floor very little. "
      "It quickens the pulse if it lines up with the gold that's there, or lies a quarter turn away, "
      "and slows it if it lies halfway between. The scraper, or a right click, returns a dab to the pot."
    </p>
    <p>
      <strong>"Rhythm. "</strong>
      "Choose a ratio, and bring each bowl within 0.3 pulses a minute of its target. "
      "Leave a bowl on Rub to hear it change as you paint."
    </p>
    <p>
      <strong>"Ribbons. "</strong>
      "Each swell is a pulse, and a bowl is in time when its swells sit on its dots. "
      "A flat ribbon has no pulse, and a fine comb has one that's too fast to draw. "
      "Turn off Suggest dabs to go by these and by ear, and it stays off until you turn it on. "
      "On a phone, each ribbon is above its bowl, and Rhythms and Shelf are in the bar at the bottom."
    </p>
    <p>
      <strong>"Your own rhythm. "</strong>
      "Press Compose to give each bowl 1 to 9 pulses in a bar, at 10 to 60 bars a minute. "
      "A bowl's target is its count times the tempo, and can't pass 180. "
      "It earns a seal only if its three targets are those of one of the six."
    </p>
    <p>
      <strong>"The shelf. "</strong>
      "A tuning is all the gold on the bowls, with the chosen rhythm, in time or not. "
      "Keep up to twelve in this browser, each under its own name of up to 30 characters. "
      "Any that's on the bowls now is marked. Bring back replaces the gold and the rhythm. "
      "One Undo takes that back, though a rhythm that you've chosen since stays. "
      "Only Remove takes a tuning off the shelf, and it asks first."
    </p>
    <p>
      <strong>"Just one bowl. "</strong>
      "Press Dusk, Tide or Frost on a kept tuning to bring back that bowl's gold alone, even if it has none. "
      "The other two bowls and the rhythm stay, and one Undo takes it back. "
      "A tick shows each bowl whose gold lies as yours does now. "
      "If the pot has too little, nothing changes, and you're told how many dabs to scrape off the other two."
    </p>
    <p>
      <strong>"Sending one. "</strong>
      "Copy link, on the shelf, gives a link that holds the whole tuning. "
      "Whoever opens it can put it on their bowls, keep it, or decline, and nothing changes until they choose. "
      "If the gold that it would replace isn't kept, they're warned, and can keep that first."
    </p>
    <shortcuts.Sheet commands={keys.commands}/>
    <small>
      "Tab to a bowl, and the arrow keys move along its seams. Enter uses the tool there, and Delete scrapes."
    </small>
  </modal.Dialog>
}
