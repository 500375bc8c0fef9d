// Offers the tuning that's in the page's address. It stays there until the visitor has chosen.
import browser
import router
import widgets/toasts
import ./bench
import ./cards { Card, KeepForm }
import ./links { Sent }
import ./modal
import ./player
import ./saving
import ./shelf
import ./tunings { shelf_size, would_lose }

pub live offered = links.read(router.fragment())
pub live is_broken = @offered is none and links.is_for_a_tuning(router.fragment())

pub fn link_to(sent: Sent) -> Text { "{window.origin}/#{links.write(sent)}" }

// This leaves no entry for Back or a reload to offer again.
pub fn forget_link() { router.replace("/") }

pub view Offer(sent: Sent, on.open_shelf) {
  live is_at_risk = would_lose(bench.gold, sent.tuning.gold, shelf.all.map(it => it.kept))

  // A tab that was frozen may have missed another's saves.
  task look {
    saving.look_for_news()
    shelf.look_again()
  }

  <modal.Question class="offer" title="A tuning for you" on.decline={forget_link()}>
    <Card name={sent.name} tuning={sent.tuning}></Card>
    if @is_at_risk {
      <div class="alert warning with-button">
        <p role="alert">"The gold on your bowls isn't kept, and this would replace it."</p>
        <button class="small" on.click={on.open_shelf()}>"Keep mine first"</button>
      </div>
    }
    <button
      class="primary"
      on.click={
        player.bring_back(sent.tuning)
        forget_link()
      }
    >
      "Put it on the bowls"
    </button>
    <small>
      "That replaces your gold and rhythm. Undo takes it back, but only until this tab is closed or reloaded, "
      "or another tab changes the gold. Or keep this tuning on your shelf."
    </small>
    <KeepForm
      tuning={sent.tuning}
      first_name={sent.name}
      on.keep={
        toasts.show("It's on your shelf.", kind: :success)
        forget_link()
      }
    />
    if shelf.all.size >= shelf_size {
      <button class="ghost small" on.click={on.open_shelf()}>"Make room on the shelf"</button>
    }
  </modal.Question>
}
