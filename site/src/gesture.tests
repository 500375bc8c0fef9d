import ./perspective { place }

test "every spot can be aimed at, and no seam gets in the way of the rim" {
  bowl = each(Bowl.all)
  for spot in bowl.spots() { expect aim_at(bowl, place_spot(spot)) == :seam(spot) }
  for degrees in 1..360 {
    expect aim_at(bowl, place(F64(degrees), 1.0)) is :metal(found)
      and found.is_near(F64(degrees), 1e-6)
  }
}

expect aim_at(:dusk, Point { x: 190.0, y: -150.0 }) == :nothing

test "a stroke touches a spot once, however often it passes" {
  [first, second, ..] = Bowl.dusk.spots() else panic("a bowl has many spots")
  var stroke = Stroke(:dusk, first)
  expect stroke.move_to(place_spot(first)) is none
  expect stroke.move_to(place_spot(second)) == second
  expect stroke.move_to(place_spot(first)) is none and stroke.move_to(place_spot(second)) is none
}

test "a slip isn't a rub, even across the far side, and a faster hand rubs harder" {
  var circling = Circling(place(355.0, 1.0), 0.0)
  expect circling.move_to(place(5.0, 1.0), 50.0) is none
  expect circling.move_to(place(25.0, 1.0), 1000.0) == 0.4
  expect circling.move_to(place(30.0, 1.0), 1010.0) == 1.0
  expect circling.move_to(place(200.0, 0.2), 1020.0) is none
}

test "a press on any corner of a still point's diamond is a strike with no pulse" {
  bowl = each(Bowl.all)
  for degrees in 0..360 {
    still = place(F64(degrees), 1.0)
    for (x, y) in [(0.0, -7.0), (5.0, 0.0), (0.0, 7.0), (-5.0, 0.0)] {
      aim = aim_at(bowl, Point { x: still.x + x, y: still.y + y })
      expect aim is :metal(found) and pulse.high_share(F64(degrees), found) == 0.0
    }
  }
}
