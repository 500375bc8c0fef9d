// The seams of a bowl, and the gold that's heaped on them.
import random
import ./bowls { Bowl, Seam }
import ./gold { Dab, Gold }
import ./perspective { Point, heap_radius, path, place, place_spot }

// A seam whose last spot is at least this far out runs on to the rim.
const outermost_reach = 86

fn corners(seam: Seam) -> List<Point> {
  var points = List<Point>()
  for i, spot in seam.spots {
    at_rim = place(F64(spot.bearing + 1), 1.02)
    if i == 0 and spot.reach >= outermost_reach { points.push(at_rim) }
    points.push(place_spot(spot))
    if i > 0 and spot.reach >= outermost_reach { points.push(at_rim) }
  }

  points
}

// A crack wanders a little on its way from one corner to the next.
fn crack(seam: Seam) -> List<Point> {
  var wander = random.new(7), points = List<Point>()
  for corner in corners(seam) {
    if points.last() is some(last) {
      middle = Point { x: (last.x + corner.x) / 2.0, y: (last.y + corner.y) / 2.0 }
      points.push(Point {
        x: middle.x + 4.0 * wander.float() - 2.0,
        y: middle.y + 4.0 * wander.float() - 2.0,
      })
    }

    points.push(corner)
  }

  points
}

// The stretches of crack that a spot's gold runs into, which end halfway to each neighbor.
fn runs_from(spot: Point, cracks: [List<Point>]) -> Text {
  cracks
    .filter_map(
      points => points.find(spot).map(at => path(points[max(at - 1, 0)..min(at + 2, points.size)]))
    )
    .join(" ")
}

// The fill of a dab. Each picture that has gold draws its own, under its own id.
pub view GoldSheen(...radialGradient) {
  <radialGradient cx="0.36" cy="0.3" r="0.75" ...>
    <stop offset="0" stop-color="#fffbe0"/>
    <stop offset="0.35" stop-color="#f7cd5c"/>
    <stop offset="1" stop-color="#a26a12"/>
  </radialGradient>
}

pub view Gilding(bowl: Bowl, gold: Gold) {
  live cracks = bowl.seams().map(crack)
  live seams = @cracks.map(points => path(points)).join(" ")

  <GoldSheen id="gold-{Int(bowl)}"/>
  <path class="seam-shadow" d={@seams}/>
  <path class="seam" class.bare={gold.on(bowl).is_empty()} d={@seams}/>
  for i, spot in bowl.spots() key i {
    dabs = gold.heap(Dab { bowl, spot })
    if dabs > 0 {
      <path
        class="run"
        d={runs_from(place_spot(spot), @cracks)}
        stroke-width={0.95 * heap_radius(dabs)}
      />
    }
  }
  for i, spot in bowl.spots() key i {
    point = place_spot(spot)
    dabs = gold.heap(Dab { bowl, spot })
    if dabs == 0 {
      <circle class="empty-spot" cx={point.x} cy={point.y} r={heap_radius(0)}/>
    } else {
      <circle
        class="heap"
        cx={point.x.round_to(1)}
        cy={point.y.round_to(1)}
        r={heap_radius(dabs).round_to(1)}
        fill="url(#gold-{Int(bowl)})"
      />
    }
  }
}
