import ./helpers { paint }
import ./perspective { heap_radius, mark_radius, place }

test "every spot can be aimed at, and no seam gets in the way of the rim" {
  bowl = each(Bowl.all)
  for spot in bowl.spots() {
    expect Picture { bowl }.aim_at(place_spot(spot)) == :seam(spot)
  }

  for degrees in 1..360 {
    expect Picture { bowl }.aim_at(place(F64(degrees), 1.0)) is :metal(found)
      and found.is_near(F64(degrees), 1e-6)
  }
}

expect Picture { bowl: :dusk }.aim_at(Point { x: 190.0, y: -150.0 }) == :nothing

test "a stroke touches a spot once, however often it passes" {
  [first, second, ..] = Bowl.dusk.spots() else panic("a bowl has many spots")
  var stroke = Stroke(:dusk, first, place_spot(first))
  expect stroke.move_to(place_spot(first)).is_empty()
  expect stroke.move_to(place_spot(second)) == [second]
  for spot in [first, second] { expect stroke.move_to(place_spot(spot)).is_empty() }
}

test "a stroke gives its spots in the order that it passes them" {
  [outer, second, third, ..] = Bowl.dusk.spots() else panic("a bowl has many spots")
  var stroke = Stroke(:dusk, third, place_spot(third))
  expect stroke.move_to(place_spot(outer)) == [second, outer]
}

fn evenly_between(from: Point, to: Point, moves: Int) -> List<Point> {
  List.filled_by(moves, i => {
    way = F64(i + 1) / F64(moves)
    Point { x: from.x + way * (to.x - from.x), y: from.y + way * (to.y - from.y) }
  })
}

// A stroke reaches 7 to each side. The closest approach is found by trying 400 places on the way.
test "a stroke touches the spots that it passes over, however quick it is" (
  bowl: Bowl,
  start: u8,
  end: u8,
) {
  spots = bowl.spots()
  first = spots[start % spots.size]
  (from, to) = (place_spot(first), place_spot(spots[end % spots.size]))
  way = evenly_between(from, to, 400)
  for moves in [1, 2, 7, 100] {
    var stroke = Stroke(bowl, first, from), touched: List<Spot> = [first]
    for point in evenly_between(from, to, moves) { touched.extend(stroke.move_to(point)) }
    for spot in spots {
      closest = way.map(point => place_spot(spot).distance_to(point)).min() else panic("it moves")
      expect touched.count(it => it == spot) == Int(closest < 7.0) or closest.is_near(7.0, 0.02)
    }
  }
}

test "a slip isn't a rub, even across the far side, and a faster hand rubs harder" {
  var circling = Circling(place(355.0, 1.0), 0.0)
  expect circling.move_to(place(5.0, 1.0), 50.0) is none
  expect circling.move_to(place(25.0, 1.0), 1000.0) == 0.4
  expect circling.move_to(place(30.0, 1.0), 1010.0) == 1.0
  expect circling.move_to(place(200.0, 0.2), 1020.0) is none
}

test "a press on any corner of a still point's diamond is a strike with no pulse" {
  bowl = each(Bowl.all)
  for degrees in 0..360 {
    still = place(F64(degrees), 1.0)
    for (x, y) in [(0.0, -7.0), (5.0, 0.0), (0.0, 7.0), (-5.0, 0.0)] {
      aim = Picture { bowl }.aim_at(Point { x: still.x + x, y: still.y + y })
      expect aim is :metal(found) and pulse.high_share(F64(degrees), found) == 0.0
    }
  }
}

// One spot has a heap, and all the others have a dab each or none.
fn heaped(bowl: Bowl, heap: Spot, dabs: Int, on_others: Int) -> Gold {
  var gold = Gold()
  for at, spot in bowl.spots() {
    for _ in 0..if spot == heap { dabs } else { on_others } { gold.make(paint(bowl, at)) }
  }

  gold
}

fn points_within(range: F64, middle: Point) -> List<Point> {
  List.filled_by(48, i => {
    (angle, far) = ((7.5 * F64(i)).to_radians(), range * [0.4, 0.7, 0.99][i % 3])
    Point { x: middle.x + far * angle.cos(), y: middle.y + far * angle.sin() }
  })
}

fn diamonds(picture: Picture) -> List<Point> {
  side = picture.gold.heavy_side(picture.bowl) else return []
  pulse.still_points(side).map(still => place(still, 1.0))
}

// This allows for a diamond's outline, and for its being drawn at the nearest whole place.
fn is_covered(point: Point, picture: Picture, spot: Spot) -> Bool {
  diamonds(picture).any(it => (point.x - it.x).abs() / 7.0 + (point.y - it.y).abs() / 9.8 < 1.0)
    or picture.bowl.spots().any(other => {
      dabs = picture.gold.heap(Dab { bowl: picture.bowl, spot: other })
      other != spot and place_spot(other).distance_to(point) <= heap_radius(dabs)
    })
}

test "a press goes to whatever is drawn under it: a dot, a heap, a ring or a diamond" {
  (bowl, dabs, on_others, is_marked) =
    (each(Bowl.all), each(0, 1, 5, 12, 78), each(0, 1), each(false, true))
  for spot in bowl.spots() {
    gold = heaped(bowl, spot, dabs, on_others)
    picture = Picture { bowl, gold, marked: if is_marked { spot } else { none } }
    size = if is_marked { mark_radius(dabs) } else { heap_radius(dabs) }
    for point in points_within(size, place_spot(spot)) {
      expect picture.aim_at(point) == :seam(spot) or is_covered(point, picture, spot)
    }

    // However large a heap grows, it never puts another spot or a still point out of reach.
    for other in bowl.spots() { expect picture.aim_at(place_spot(other)) == :seam(other) }
    for point in diamonds(picture).flat_map(it => points_within(4.0, it)) {
      expect picture.aim_at(point) is :metal(found)
        and gold.heavy_side(bowl) is some(side)
        and [0.0, 1.0].has(pulse.high_share(side, found))
    }
  }
}

test "an unsteady press anywhere in a ring touches no second spot" {
  bowl = each(Bowl.all)
  for spot in bowl.spots() {
    for pressed in points_within(mark_radius(5), place_spot(spot)) {
      var stroke = Stroke(bowl, spot, pressed)
      for point in points_within(3.0, pressed) { expect stroke.move_to(point).is_empty() }
    }
  }
}
