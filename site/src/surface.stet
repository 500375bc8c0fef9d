// The layer of a bowl's picture that the pointer and the keyboard work on.
import widgets/toasts
import ./bench
import ./bowls { Bowl }
import ./captions { aim_in_words, sound_in_words }
import ./conductor
import ./double_press
import ./gesture { Aim, Circling, Picture, Stroke }
import ./gilding { Gilding }
import ./gold { Dab, Move, Tool }
import ./history
import ./perspective { Point, heap_radius, place, place_spot, view_box }
import ./player
import ./pulse { Spot }
import ./stillness { StillPoints }
import ./suggestion { SuggestedSpot, marked_spot }
import ./tools

// Where the player is pointing, with the pointer or with the arrow keys.
type Hand = over(Point) | stepped_to(Spot) | away

type Drag = painting(Tool, Stroke) | rubbing(Circling)

const main_button = 0
const right_button = 2
const pen_eraser = 5

// The other buttons, such as Back, are the browser's. On a Mac, Ctrl makes a click a right click.
fn tool_for(event: PointerEvent, in_hand: Tool) -> Tool? {
  match event.button {
    surface.main_button => if event.ctrl { Tool.scraper } else { in_hand }
    surface.right_button | surface.pen_eraser => Tool.scraper
    else => none
  }
}

expect tool_for(PointerEvent { button: 5, pen: true }, :brush) == Tool.scraper

fn point_of(event: PointerEvent) -> Point {
  scale = perspective.width / event.width
  Point { x: perspective.left + event.x * scale, y: perspective.top + event.y * scale }
}

// Where the picture's top left corner is in the window.
fn corner_of(event: PointerEvent) -> Point {
  Point { x: event.client_x - event.x, y: event.client_y - event.y }
}

pub view Surface(bowl: Bowl) {
  var hand = Hand.away
  var drag: Drag? = none
  var corner = Point { x: 0.0, y: 0.0 }

  // One pointer works on a bowl at a time. Other fingers are free for the other bowls.
  var pointer = 0

  live picture = Picture { bowl, gold: bench.gold, marked: marked_spot(bowl) }
  live aim: Aim = match @hand {
    :over(point) => @picture.aim_at(point)
    :stepped_to(spot) => :seam(spot)
    :away => :nothing
  }

  // Returns false if the press was for a suggestion that no longer holds, and so is over.
  fn use_tool(tool: Tool, spot: Spot) -> ignorable Bool {
    move = Move { tool, dab: Dab { bowl, spot } }
    if tool == tools.in_hand and @picture.marked == spot { return suggestion.accept(move) }
    if not player.gild(move) {
      toasts.show(match tool {
        :brush => "The pot is empty. Scrape some gold off to use it again."
        :scraper => "There's no dab there to scrape off."
      })
    }

    true
  }

  fn end_drag() {
    @drag = none
    history.end_stroke(bowl)
  }

  fn press(event: PointerEvent) {
    if @drag is not none and event.id != @pointer { return }
    if double_press.was_meant_for_a_dialog(event) { return }
    tool = tool_for(event, tools.in_hand) else return
    end_drag()
    @pointer = event.id
    @corner = corner_of(event)
    point = point_of(event)
    @hand = :over(point)
    if @aim is :seam(spot) {
      history.begin_stroke(bowl)
      @drag = :painting(tool, Stroke(bowl, spot, point))
      if not use_tool(tool, spot) { end_drag() }
    } else {
      if @aim is :metal(bearing) { player.strike_at(bowl, bearing) }
      @drag = :rubbing(Circling(point, event.time_stamp))
    }
  }

  // The page may scroll or rewrap under a pointer that's at rest, and that's no stroke or rub.
  fn allow_for_shift(event: PointerEvent) {
    if corner_of(event).distance_to(@corner) < 1.0 { return }
    @corner = corner_of(event)
    if edit @drag is some(:painting(_, stroke)) { stroke.skip_to(point_of(event)) }
    if @drag is some(:rubbing(_)) {
      @drag = :rubbing(Circling(point_of(event), event.time_stamp))
    }
  }

  fn track_pointer(event: PointerEvent) {
    if @drag is not none and event.id != @pointer { return }
    point = point_of(event)
    @hand = :over(point)
    allow_for_shift(event)
    if history.has_stroke(bowl) and edit @drag is some(:painting(tool, stroke)) {
      moves = stroke.move_to(point).map(spot => Move { tool, dab: Dab { bowl, spot } })
      for move in moves { player.gild(move) }
    }

    if edit @drag is some(:rubbing(circling))
        and circling.move_to(point, event.time_stamp) is some(strength) {
      player.rub_briefly(bowl, strength)
    }
  }

  fn release(event: PointerEvent) {
    if event.id == @pointer { end_drag() }
  }

  // A button that's let go in another window may never be reported.
  fn let_go() {
    @hand = :away
    end_drag()
  }

  fn step_along_seams(steps: Int) {
    spots = bowl.spots()
    next = if @aim is :seam(spot) and spots.find(spot) is some(index) { index + steps } else { 0 }
    @hand = :stepped_to(spots[next.floor_mod(spots.size)])
  }

  fn press_key(event: KeyEvent) {
    if event.alt or event.ctrl or event.meta { return }
    match (event.key, @aim) {
      ("ArrowRight" | "ArrowDown", _) => step_along_seams(1)
      ("ArrowLeft" | "ArrowUp", _) => step_along_seams(-1)
      ("Enter" | " " | "Backspace" | "Delete", :seam(_)) if event.repeat => {}
      ("Enter" | " ", :seam(spot)) => use_tool(tools.in_hand, spot)
      ("Enter" | " ", _) => player.strike(bowl)
      ("Backspace" | "Delete", :seam(spot)) => use_tool(:scraper, spot)
      else => return
    }

    event.prevent_default()
  }

  <svg
    class="layer surface"
    class.aimed={@aim != :nothing}
    viewBox={view_box}
    role="application"
    aria-label="{bowl.title} bowl"
    aria-description="The arrow keys move along the seams, and Enter paints or scrapes."
    tabindex="0"
    on.pointerdown={press(event)}
    on.pointermove={track_pointer(event)}
    on.pointerup={release(event)}
    on.pointercancel={release(event)}
    on.pointerleave={@hand = :away}
    on.blur={let_go()}
    on.contextmenu={event.prevent_default()}
    on.keydown={press_key(event)}
  >
    <Gilding bowl={bowl} gold={bench.gold}/>
    if bench.gold.heavy_side(bowl) is some(side) { <StillPoints heavy_side={side}/> }
    <SuggestedSpot bowl={bowl}/>
    <Cursor bowl={bowl} aim={@aim}/>
  </svg>
  <Caption bowl={bowl} aim={@aim}/>
}

view Cursor(bowl: Bowl, aim: Aim) {
  match aim {
    :seam(spot) => {
      point = place_spot(spot)
      radius = heap_radius(bench.gold.heap(Dab { bowl, spot }) + 1) + 3.0
      <circle class="cursor {tools.in_hand.name}" cx={point.x} cy={point.y} r={radius}/>
    }
    :metal(bearing) => {
      tip = place(bearing, 1.07)
      <g class="mallet" transform="translate({tip.x} {tip.y}) rotate({bearing + 25.0})">
        <rect x="-2.5" y="-44" width="5" height="40" rx="2.5"/>
        <circle r="8.5"/>
      </g>
    }
    :nothing => {}
  }
}

view Caption(bowl: Bowl, aim: Aim) {
  live sound = sound_in_words(conductor.chorus.ring(bowl))
  live prospect = aim_in_words(bench.gold, bowl, aim, tools.in_hand)

  <p class="caption" role="status">
    if aim is :seam(_) or @sound.is_empty() { {@prospect} } else { {@sound} }
  </p>
}
