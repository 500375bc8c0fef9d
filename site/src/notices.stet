// The notices that stay above the bowls, in the order that they're shown.
import ./offer
import ./saving
import ./shelf
import ./speaker

pub view Notices() {
  if speaker.is_unavailable {
    <p class="alert warning" role="alert">
      "This browser won't make sound here, but you can still watch the bowls pulse."
    </p>
  }
  if saving.has_unread_notice {
    <Notice
      text="Your saved work couldn't be read, and has been set aside."
      on.dismiss={saving.dismiss_unread_notice()}
    />
  }
  if shelf.unread_count > 0 {
    <Notice text={unread_tunings(shelf.unread_count)} on.dismiss={shelf.dismiss_unread_notice()}/>
  }
  if offer.is_broken {
    <Notice
      text="That link is cut short or damaged, so nothing has changed."
      on.dismiss={offer.forget_link()}
    />
  }
}

view Notice(text: Str, on.dismiss) {
  <div class="alert warning with-button" role="alert">
    <p>{text}</p>
    <button class="small" on.click={on.dismiss()}>"Dismiss"</button>
  </div>
}

fn unread_tunings(count: Int) -> Text {
  if count == 1 {
    return "A tuning on the shelf couldn't be read, and has been set aside."
  }

  "{count} tunings on the shelf couldn't be read, and have been set aside."
}
