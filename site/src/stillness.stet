// A bowl's still points, and the petals between them that show how deep a strike's pulse would be.
import ./perspective { diamond_x, diamond_y, path, place }
import ./pulse { still_points }

fn petals(heavy_side: F64) -> Text {
  path(List.filled_by(193, i => {
    degrees = 1.875 * F64(i)
    place(heavy_side + degrees, 1.04 + 0.15 * (4.0 * degrees).to_radians().sin().abs())
  }))
}

pub view StillPoints(heavy_side: F64) {
  <path class="petals" d={petals(heavy_side)}/>
  for i, bearing in still_points(heavy_side) key i {
    point = place(bearing, 1.0)
    <path
      class="still-point"
      d="M 0 {-diamond_y} L {diamond_x} 0 L 0 {diamond_y} L {-diamond_x} 0 Z"
      transform="translate({point.x.round()} {point.y.round()})"
    />
  }
}
