// The three bowls, and where each one was broken.
import json { Json }
import ./pulse { Bearing, Reach, Spot }

// `pitch` is the bare bowl's note in hertz, and `fade` the seconds in which a strike loses about
// two thirds of its strength.
pub table Bowl | title: Str | metal: Str | pitch: F64 | fade: F64 {
  dusk         | "Dusk"     | "bronze"   | 220.0      | 7.0
  tide         | "Tide"     | "copper"   | 330.0      | 6.0
  frost        | "Frost"    | "iron"     | 495.0      | 5.0
}

pub Bowl is Json

// A crack, as the spots along it that can hold gold. Cracks that meet share a spot.
pub data Seam { spots: List<Spot> }

// Each spot is written as its bearing and then its reach. These are read when the page is built.
const dusk_seams: List<Seam> = [
  seam("305/86 301/71 292/58 298/43 300/27 338/22 20/25 49/27 75/30 87/45 98/58 106/72 112/86"),
  seam("20/25 19/40 12/55 23/69 27/86"),
  seam("300/27 268/24 235/26 217/38 212/54 221/69 226/86"),
  seam("98/58 116/54 135/52 150/68"),
  seam("292/58 277/60 266/70"),
]

const tide_seams: List<Seam> = [
  seam(
    "342/86 348/72 352/56 346/40 325/27 294/25 262/25 229/25 200/29 178/35 162/43 150/52 141/68 138/86"
  ),
  seam("325/27 2/22 40/26 59/40 66/56 62/71 57/86"),
  seam("262/25 263/41 258/57 251/72 243/86"),
  seam("66/56 82/64 96/70"),
  seam("352/56 5/62 14/72"),
]

const frost_seams: List<Seam> = [
  seam("268/86 272/69 280/54 270/39 250/27 219/22 185/25 151/22 122/28 93/38 84/55 79/71 72/86"),
  seam("250/27 285/22 322/26 343/39 352/54 343/63 341/76 335/86"),
  seam("122/28 135/41 140/56 135/72 128/86"),
  seam("352/54 11/55 24/66 31/86"),
  seam("185/25 200/36 207/48 212/60"),
]

fn seam(text: Str) -> Seam { Seam { spots: text.split(' ').list().map(read_spot) } }

fn read_spot(text: Str) -> Spot {
  (bearing, some(reach)) = text.cut('/') else panic("a spot has two numbers")
  Spot {
    bearing: Bearing.of(bearing.to_int() else -1) else panic("that isn't a bearing"),
    reach: Reach.of(reach.to_int() else -1) else panic("that isn't a reach"),
  }
}

const dusk_spots = spots_along(dusk_seams)
const tide_spots = spots_along(tide_seams)
const frost_spots = spots_along(frost_seams)

fn spots_along(seams: [Seam]) -> List<Spot> {
  var spots = List<Spot>()
  for spot in seams.flat_map(it => it.spots) {
    if not spots.has(spot) { spots.push(spot) }
  }

  spots
}

pub fn Bowl.seams(self) -> [Seam] {
  match self {
    :dusk => dusk_seams
    :tide => tide_seams
    :frost => frost_seams
  }
}

// Each spot that can hold gold, once.
pub fn Bowl.spots(self) -> [Spot] {
  match self {
    :dusk => dusk_spots
    :tide => tide_spots
    :frost => frost_spots
  }
}

expect Bowl.all.map(bowl => bowl.spots().size) == [28, 28, 30]
expect Bowl.dusk.spots()[0] == Spot { bearing: 305, reach: 86 }
