// A named tuning as the part of a link that follows the #. Links that have been sent can't be
// changed, so neither can this format, nor the order of the bowls' spots.
//
// Between the opening and the ending is base64. Its bytes are the three counts, the tempo, the
// number of dabs, each dab's place, and the name.
import codec
import ./bowls { Bowl }
import ./gold { Dab, Gold }
import ./rhythms { Count, Rhythm, Tempo, fastest_target }
import ./tunings { Name, Tuning }

pub data Sent { name: Name, tuning: Tuning }

const opening = "tuning="

// Base64 has no dot, so a link that's cut short can't end in this.
const ending = ".end"

// A place is a spot's position on its bowl, plus this for each earlier bowl.
const places_a_bowl = 32

fn place_of(dab: Dab) -> u8 {
  claim dab_at(result) == dab

  position = dab.bowl.spots().find(dab.spot) else panic("gold lies only on seams")
  u8(places_a_bowl * Int(dab.bowl) + position)
}

fn dab_at(place: u8) -> Dab? {
  bowl = try Bowl.all.get(Int(place) / places_a_bowl)
  Dab { bowl, spot: try bowl.spots().get(Int(place) % places_a_bowl) }
}

fn pack(sent: Sent) -> List<u8> {
  (rhythm, dabs) = (sent.tuning.rhythm, sent.tuning.gold.dabs)
  head = [u8(rhythm.dusk), u8(rhythm.tide), u8(rhythm.frost), u8(rhythm.tempo), u8(dabs.size)]
  head + dabs.map(place_of) + sent.name.bytes
}

fn unpack_rhythm(dusk: Int, tide: Int, frost: Int, tempo: Int) -> Rhythm? {
  if max(dusk, max(tide, frost)) * tempo > fastest_target { return none }
  Rhythm {
    dusk: try Count.of(dusk),
    tide: try Count.of(tide),
    frost: try Count.of(frost),
    tempo: try Tempo.of(tempo),
  }
}

fn unpack_gold(places: [u8]) -> Gold? {
  claim every gold: Gold {
    if places == gold.dabs.map(place_of) { result == gold }
  }

  var dabs = List<Dab>()
  for at, place in places {
    invariant dabs.size == at and every i in 0..at { dab_at(places[i]) == dabs[i] }

    dabs.push(try dab_at(place))
  }

  Gold.of(dabs)
}

fn unpack(bytes: [u8]) -> Sent? {
  [dusk, tide, frost, tempo, dabs, ..] = bytes else return none
  name_at = 5 + Int(dabs)
  if name_at > bytes.size { return none }
  rhythm = try unpack_rhythm(dusk, tide, frost, tempo)
  gold = try unpack_gold(bytes[5..name_at])
  Sent { name: try Name.of(try bytes[name_at..].utf8()), tuning: Tuning { gold, rhythm } }
}

pub fn write(sent: Sent) -> Text {
  // That leaves over 400 characters for the page's own address.
  claim result.size <= 1562

  opening + codec.base64_with(pack(sent), codec.base64_url_safe) + ending
}

pub fn read(fragment: Str) -> Sent? {
  claim never panics

  code = try (try fragment.strip_prefix(opening)).strip_suffix(ending)
  unpack(try codec.from_base64_exact(code, codec.base64_url_safe))
}

// Whether this began as a tuning's link, however little is left of it.
pub fn is_for_a_tuning(fragment: Str) -> Bool {
  fragment.starts_with(opening) or (not fragment.is_empty() and opening.starts_with(fragment))
}

// A tuning comes back from its link dab for dab, with its rhythm and its name.
pub proof fn reads_back(sent: Sent) {
  claim read(write(sent)) == sent

  unpacks(sent)
}

proof fn unpacks(sent: Sent) {
  claim unpack(pack(sent)) == sent

  bytes = pack(sent)
  name_at = 5 + sent.tuning.gold.dabs.size
  prove bytes[name_at..] == sent.name.bytes
}

pub proof fn is_refused_if_cut_short(sent: Sent, piece: Str) {
  claim if write(sent).starts_with(piece) and piece != write(sent) { read(piece) is none }
}
