// A made room as the end of a link: made/NAME/RECORD/LAYOUT, or made/NAME/RECORD/TRAILS/LAYOUT for
// a replay. The layout comes last and has a fixed length, so a link that's cut short never reads.
import codec
import ./bait { Bait }
import ./geometry { Point }
import ./layout_text
import ./made_room { MadeRoom, name_from }

pub const prefix = "made/"

// A mouse's x has this added to it.
const mouse_flag = 0x8000

pub data Sent { room: MadeRoom, trails: List<Bait>? }

// The link has the record to beat, whoever set it. This gives none for a room that has no record.
pub fn write(made: MadeRoom, trails: [Bait]?) -> Text? {
  var parts = [codec.base64_url(made.name), packed((try made.to_beat()).baits)].list()
  if trails is some(baits) { parts.push(packed(baits)) }
  parts.push(layout_text.write(made.layout))
  prefix + parts.join("/")
}

// This gives none if the link is damaged.
pub fn read(text: Str) -> Sent? {
  // Any room that a link opens can be won with three stars, and has none to begin with.
  claim if result is some(sent) { sent.room.record is not none and sent.room.stars == 0 }
  claim result?.room.friends_record is none

  parts = (try text.strip_prefix(prefix)).split('/').list()
  if parts.size is not 3 | 4 { return none }
  name = try name_from(try (try decoded(parts[0])).utf8())
  unproven = MadeRoom(name, try layout_text.read(parts[parts.size - 1]))
  trails: List<Bait>? = if parts.size == 4 { try unpacked(parts[2]) } else { none }
  Sent { room: try unproven.won_by(try unpacked(parts[1])), trails }
}

// Each bait takes four bytes, since two full supplies as trail_text writes them wouldn't fit.
fn packed(baits: [Bait]) -> Text {
  var bytes = List<u8>()
  for bait in baits {
    bytes.put_be16(u16(bait.at.x + if bait.food == :mouse { mouse_flag } else { 0 }))
    bytes.put_be16(u16(bait.at.y))
  }

  codec.base64_url(bytes)
}

fn unpacked(text: Str) -> List<Bait>? {
  var baits = List<Bait>()
  for four in (try decoded(text)).chunks(4) {
    (x, y) = (Int(try four.be16(0)), Int(try four.be16(2)))
    baits.push(Bait {
      food: if x >= mouse_flag { :mouse } else { :seed },
      at: Point { x: x % mouse_flag, y },
    })
  }

  baits
}

fn decoded(text: Str) -> List<u8>? { codec.from_base64_exact(text, codec.base64_url_safe) }
