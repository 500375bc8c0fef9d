// How a tuning is shown and named, on the shelf or in a link's offer.
import icons { Icon }
import ./bench
import ./bowls { Bowl }
import ./pulse { per_minute }
import ./shelf
import ./tunings { Refusal, Tuning }

// `children` are its buttons.
pub view Card(name: Str, tuning: Tuning, children: view()) {
  live is_marked = tuning.matches(bench.tuning)

  <article class="tuning" class.marked={@is_marked}>
    <div class="title">
      <h3><bdi>{name}</bdi></h3>
      if @is_marked { <span class="badge primary">"On the bowls"</span> }
    </div>
    <Figures tuning={tuning}/>
    children()
  </article>
}

pub view Figures(tuning: Tuning) {
  <div class="figures">
    <p class="ratio">{tuning.rhythm.ratio_and_tempo()}</p>
    if tuning.is_in_time() {
      <p class="timing in-time"><Icon name={icons.check}/>"In time"</p>
    } else {
      <p class="timing">"Not in time"</p>
    }
    <p class="rates">
      for bowl in Bowl.all {
        <span class={bowl.name}>"{bowl.title} {per_minute(tuning.gold.rate(bowl))} "</span>
      }
    </p>
  </div>
}

pub view KeepForm(tuning: Tuning, first_name: Str = "", on.keep) {
  var name = Text(first_name)
  var refusal: Refusal? = none

  fn keep() {
    shelf.keep(@name, tuning) catch reason {
      @refusal = reason
      return
    }

    @name = ""
    @refusal = none
    on.keep()
  }

  <form on.submit={keep()}>
    <label>
      "Name"
      <input autocomplete="off" value={edit @name} on.input={@refusal = none}/>
    </label>
    <button>"Keep"</button>
    if @refusal is some(refusal) { <p class="danger" role="alert">{refusal.in_words()}</p> }
  </form>
}
