// Whether the window is a phone's, upright or on its side. The style sheets ask the same question.
const query = "(max-width: 740px), (max-height: 500px)"

pub var is_in_use = Window.matches_media(query)

task watch_the_window {
  loop {
    @is_in_use = Window.matches_media(query)
    await Window.wait_for(["resize"])
  }
}
