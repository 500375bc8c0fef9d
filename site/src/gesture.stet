// What a pointer means when it's over a bowl.
import ./bowls { Bowl }
import ./gold { Dab, Gold }
import ./perspective {
  Point, diamond_x, diamond_y, heap_radius, mark_radius, place, place_spot, rim_x, rim_y,
}
import ./pulse { Spot, still_points }

pub type Aim = seam(Spot) | metal(bearing: F64) | nothing

// These are radii, where the rim is at 1. The outer one takes in the bowl's belly.
const inside_the_lip = 0.93
const beyond_the_bowl = 1.4
const too_deep_to_rub = 0.6

// These are distances in the picture. A stroke has to pass closer to a spot than a press does, and
// has to move by more than a tremor, so that an unsteady press doesn't paint two.
const press_range = 17.0
const stroke_range = 7.0
const tremor = 4.0

// The line round a diamond or a ring counts as part of it.
const outline = 1.0

fn radius(point: Point) -> F64 { (point.x / rim_x).hypot(point.y / rim_y) }

fn bearing(point: Point) -> F64 {
  (point.x / rim_x).atan2(-point.y / rim_y).to_degrees().floor_mod(360.0)
}

fn distance(spot: Spot, point: Point) -> F64 { place_spot(spot).distance_to(point) }

// What's drawn on a bowl. `marked` is the spot that has a suggestion's ring round it.
pub data Picture { bowl: Bowl, gold: Gold = Gold(), marked: Spot? = none }

// A press goes to what's drawn under it. One that just misses a spot goes to the nearest, unless
// it's on the lip, which is for striking.
pub fn Picture.aim_at(self, point: Point) -> Aim {
  if radius(point) > beyond_the_bowl { return :nothing }
  if @has_diamond_at(point) { return :metal(bearing(point)) }
  if (@heap_at(point) else @mark_at(point)) is some(spot) { return :seam(spot) }
  if radius(point) < inside_the_lip and @spot_near(point) is some(spot) { return :seam(spot) }
  :metal(bearing(point))
}

fn Picture.dabs_on(self, spot: Spot) -> Int { @gold.heap(Dab { bowl: @bowl, spot }) }

fn Picture.has_diamond_at(self, point: Point) -> Bool {
  side = @gold.heavy_side(@bowl) else return false
  still_points(side).any(still => {
    offset = point - place(still, 1.0)
    offset.x.abs() / (diamond_x + outline) + offset.y.abs() / (diamond_y + outline) <= 1.0
  })
}

// Where heaps overlap it's the nearer one, so that a large heap never buries its neighbor.
fn Picture.heap_at(self, point: Point) -> Spot? {
  @bowl.spots()
    .filter(spot => distance(spot, point) <= heap_radius(@dabs_on(spot)))
    .min_by(spot => distance(spot, point))
}

fn Picture.mark_at(self, point: Point) -> Spot? {
  spot = try @marked
  if distance(spot, point) <= mark_radius(@dabs_on(spot)) + outline { spot } else { none }
}

fn Picture.spot_near(self, point: Point) -> Spot? {
  spot = try @bowl.spots().min_by(it => distance(it, point))
  if distance(spot, point) <= press_range { spot } else { none }
}

// A drag along the seams, which touches each spot once. `last` is where the pointer last counted.
pub type Stroke { bowl: Bowl, touched: List<Spot>, last: Point }

pub fn Stroke.new(bowl: Bowl, first: Spot, pressed: Point) -> Stroke {
  Stroke { bowl, touched: [first], last: pressed }
}

// Goes on from a point without having passed over anything on the way there.
pub fn Stroke.skip_to(edit self, point: Point) { @last = point }

// Returns the new spots that the stroke passes on its way to a point, in order. A quick hand can
// cross several between one move and the next.
pub fn Stroke.move_to(edit self, point: Point) -> List<Spot> {
  if point.distance_to(@last) < tremor { return [] }
  path = Line { from: replace(edit @last, point), to: point }
  reached = @bowl.spots()
    .filter(spot => path.passes(spot) and not @touched.has(spot))
    .sorted_by(spot => path.way_to(spot))

  @touched.extend(reached)
  reached
}

data Line { from: Point, to: Point }

// Where the line comes level with a spot, from 0 at its start to 1 at its end.
fn Line.way_to(self, spot: Spot) -> F64 {
  (along, toward) = (@to - @from, place_spot(spot) - @from)
  (along.x * toward.x + along.y * toward.y) / @from.distance_to(@to).powi(2)
}

// A spot that the line only moves away from isn't passed.
fn Line.passes(self, spot: Spot) -> Bool {
  way = @way_to(spot)
  way > 0.0 and distance(spot, @from + (@to - @from) * min(way, 1.0)) <= stroke_range
}

// A drag round the rim. Times are in milliseconds.
pub type Circling { bearing: F64, time: F64, has_left_start: Bool = false }

// A strike that slips by fewer degrees than this is still only a strike.
const slip = 15.0

// In degrees a second.
const full_speed = 270.0
const lightest_rub = 0.4

pub fn Circling.new(point: Point, time: F64) -> Circling {
  Circling { bearing: bearing(point), time }
}

// Returns how strongly this move rubs the bowl, if it does.
pub fn Circling.move_to(edit self, point: Point, time: F64) -> F64? {
  if not (too_deep_to_rub <= radius(point) <= beyond_the_bowl) { return none }
  degrees = ((bearing(point) - @bearing + 180.0).floor_mod(360.0) - 180.0).abs()
  if not @has_left_start and degrees < slip { return none }
  speed = 1000.0 * degrees / max(time - @time, 1.0)
  self = Circling { bearing: bearing(point), time, has_left_start: true }
  (speed / full_speed).clamp(lightest_rub, 1.0)
}
