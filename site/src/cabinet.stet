// The sheet that shows the shelf.
import icons { Icon }
import widgets/dialog
import widgets/toasts
import ./bench
import ./bowls { Bowl }
import ./cards { Card, Figures, KeepForm }
import ./links { Sent }
import ./modal
import ./offer
import ./player
import ./shelf { Shelved }
import ./tunings { Tuning, shelf_size }

pub view Cabinet(on.close) {
  var last_linked = ""

  // A tab that was frozen may have missed another's saves.
  task look { shelf.look_again() }

  <modal.Sheet class="cabinet" title="Shelf" on.close={on.close()}>
    <section class="present" aria-label="On the bowls now">
      <small>"On the bowls now"</small>
      <Figures tuning={bench.tuning}/>
      <KeepForm tuning={bench.tuning}/>
    </section>
    <p class="tally" role="status">
      if shelf.all.is_empty() {
        "Nothing is kept yet. Give this tuning a name, and it will wait for you here."
      } else {
        "{shelf.all.size} of {shelf_size} kept"
      }
    </p>
    <ul tabindex="-1">
      for shelved in shelf.all { <Row shelved={shelved} last_linked={edit @last_linked}/> }
    </ul>
  </modal.Sheet>
}

// `last_linked` is the key of the only row whose link is on show.
view Row(shelved: Shelved, edit last_linked: Text) {
  live name = shelved.kept.name
  live tuning = shelved.kept.tuning

  // The link is shown too, since a browser may refuse to copy it.
  var link = ""
  var is_copied = false

  action copy_link() {
    skip if running

    address = offer.link_to(Sent { name: @name, tuning: @tuning })
    @is_copied = await Clipboard.write(address)
    @link = address
    @last_linked = shelved.storage_key
  }

  action ask_to_remove() {
    skip if running

    is_sure = await dialog.confirm(
      "Remove “{@name}” from the shelf?",
      detail: "Undo won't bring it back.",
      accept: "Remove",
      is_destructive: true,
    )
    if is_sure and not shelf.remove(shelved.storage_key) {
      toasts.show("This browser wouldn't remove it.", kind: :error)
    }
  }

  <li>
    <Card name={@name} tuning={@tuning}>
      <div class="row">
        <button class="small" aria-label="Bring back {@name}" on.click={player.bring_back(@tuning)}>
          "Bring back"
        </button>
        <button class="small" aria-label="Copy link to {@name}" on.click={copy_link()}>
          "Copy link"
        </button>
        <button class="small ghost end" aria-label="Remove {@name}" on.click={ask_to_remove()}>
          "Remove"
        </button>
      </div>
      if @last_linked == shelved.storage_key {
        <input readonly aria-label="Link to {@name}" value={@link}/>
        <small role="status">
          if @is_copied {
            "Copied."
          } else {
            "This browser wouldn't copy it, so copy it from here."
          }
        </small>
      }
      <div class="bowls">
        <small>"Bring back just one bowl"</small>
        for bowl in Bowl.all {
          <BowlButton bowl={bowl} name={@name} tuning={@tuning}/>
        }
      </div>
    </Card>
  </li>
}

view BowlButton(bowl: Bowl, name: Str, tuning: Tuning) {
  live is_ticked = tuning.gold.lies_as_on(bowl, bench.gold)

  fn bring_back() {
    player.bring_back_bowl(bowl, tuning)
    missing = bench.gold.shortfall(bowl, tuning.gold)
    if missing > 0 {
      dabs = missing.with_noun("dab", "dabs")
      toasts.show(
        "There isn't enough gold for that {bowl.title}. Scrape {dabs} off the other two bowls first.",
        kind: :warning,
      )
    }
  }

  <button
    class="small {bowl.name}"
    class.ticked={@is_ticked}
    aria-label="Bring back {name}'s {bowl.title}{if @is_ticked { ", on the bowl now" } else { "" }}"
    on.click={bring_back()}
  >
    if @is_ticked { <Icon name={icons.check}/> }
    {bowl.title}
  </button>
}
