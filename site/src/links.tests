import crc
import json
import ./helpers { heaped_on_dusk, paint, seven }

fn named(name: Str, tuning: Tuning) -> Sent {
  Sent { name: Name.of(name) else panic("that isn't a name"), tuning }
}

fn link_of(bytes: [u8]) -> Text { "tuning={codec.base64_url(bytes)}.end" }

test "a tuning reads back dab for dab, and no shorter piece of its link reads at all" (
  rhythm: Rhythm,
  daubs: List<(Bowl, u8)>,
  typed: Text,
) {
  var gold = Gold()
  for (bowl, index) in daubs { gold.make(paint(bowl, Int(index) % bowl.spots().size)) }
  sent = named(Name.of(typed) else "<b>é & #1</b>", Tuning { gold, rhythm })
  link = write(sent)
  expect read(link) == sent
  for size in 1..link.size {
    expect read(link.first_bytes(size)) is none and is_for_a_tuning(link.first_bytes(size))
  }
}

test "the longest link has all the gold, and thirty of the longest emoji" {
  sent = named("👩🏽‍❤️‍💋‍👨🏿".repeat(30), Tuning { ..seven(), gold: heaped_on_dusk(108) })
  expect write(sent).size == 1562 and read(write(sent)) == sent
}

test "a link that breaks any rule isn't read" {
  expect read(link_of(concat([[1, 2, 9, 20, 108], List.filled(108, u8(0)), "A"]))) is not none
  expect read(link_of(concat([[1, 2, 9, 20, 109], List.filled(109, u8(0)), "A"]))) is none
  for place in 0..256 {
    is_on_a_seam = place is 0..=27 | 32..=59 | 64..=93
    expect (read(link_of([1, 2, 9, 20, 1, u8(place), 'A'])) is not none) == is_on_a_seam
  }

  bytes = each<List<u8>>(
    [],
    [0, 2, 9, 20, 0, 'A'],
    [1, 10, 9, 10, 0, 'A'],
    [1, 2, 9, 21, 0, 'A'],
    [1, 1, 1, 9, 0, 'A'],
    [1, 1, 1, 61, 0, 'A'],
    [1, 2, 9, 20, 2, 0],
    [1, 2, 9, 20, 0],
    [1, 2, 9, 20, 0, ' '],
    [1, 2, 9, 20, 0, 255],
    concat([[1, 2, 9, 20, 0], "A".repeat(31)]),
  )

  expect read(link_of(bytes)) is none
}

test "a link with any byte changed is refused, or read as just what it says" (at: u8, byte: u8) {
  var bytes = pack(named("Seven", seven()))
  bytes[Int(at) % bytes.size] = byte
  if unpack(bytes) is some(sent) { expect pack(sent) == bytes }
}

expect not is_for_a_tuning("") and not is_for_a_tuning("top")

test "links that have been sent still mean what they did" {
  link = "tuning=AwUHDB8ABAgMEBQgJCgsMDQ4QERITFBUWFwgICAhQEBAQEBSU2V2ZW4.end"
  expect read(link) == named("Seven", seven())

  // This changes if any spot gets another place.
  expect crc.crc32(0, json.encode(List.filled_by(96, place => dab_at(u8(place))))) == 95_661_919
}
