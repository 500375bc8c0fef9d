// The pot of gold, and the tools that go with it.
import icons { Icon }
import ./bench
import ./gilding { GoldSheen }
import ./gold { Gold, all_dabs }
import ./history
import ./tools

// Dabs that are each this many degrees from the last pack like the seeds of a sunflower.
const golden_angle = 137.508

// On a phone this is the bar at the bottom, and `children` are its other buttons.
pub view Pot(children: view()) {
  // The starting heaps aren't enough, if their dabs were painted in another order.
  live is_untouched = bench.gold.is_listed_as(Gold.as_mended())

  <section class="pot" aria-label="Gold">
    <Dish dabs={bench.gold.pot}/>
    <div class="tools">
      <p class="count"><strong>{bench.gold.pot}</strong>" of {all_dabs} dabs in the pot"</p>
      children()
      <div class="segmented" role="group" aria-label="Tool">
        <button aria-pressed={tools.in_hand == :brush} on.click={tools.pick_up(:brush)}>
          <Icon name={icons.brush}/>"Paint"
        </button>
        <button aria-pressed={tools.in_hand == :scraper} on.click={tools.pick_up(:scraper)}>
          <Icon name={icons.eraser}/>"Scrape"
        </button>
      </div>
      <div class="history">
        <button class="ghost small" disabled={not history.can_undo} on.click={bench.undo_last()}>
          "Undo"
        </button>
        <button class="ghost small" disabled={@is_untouched} on.click={bench.start_over()}>
          "Start over"
        </button>
      </div>
    </div>
  </section>
}

view Dish(dabs: Int) {
  <svg viewBox="-50 -50 100 100" aria-hidden="true">
    <GoldSheen id="gold-in-pot"/>
    <circle class="dish" r="47"/>
    for i in 0..dabs {
      angle = (golden_angle * F64(i)).to_radians()
      radius = 3.75 * (F64(i) + 0.5).sqrt()
      <circle
        class="bead"
        cx={radius * angle.cos()}
        cy={radius * angle.sin()}
        r="3"
        fill="url(#gold-in-pot)"
      />
    }
  </svg>
}
