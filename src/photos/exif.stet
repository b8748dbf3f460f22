// Exif is where a camera writes a photo's position, and also which way up it goes.
import cursor { ByteOrder }

// This comes before the Exif in a JPEG, and sometimes in other formats.
pub const label = "Exif\0\0"

const orientation_tag = 0x0112

// Returns new Exif that has only the orientation, or none if there isn't one that can be read.
pub fn only_orientation(details: [u8]) -> List<u8>? {
  // Nothing is copied from what was sent, but for a number from 1 to 8.
  claim if result is some(bare) {
    any turn in 1..=8 { bare == with_orientation(u16(turn)) }
  }

  turn = orientation(details.strip_prefix(label) else details) catch _ { return none }
  if 1 <= turn <= 8 { with_orientation(u16(turn)) } else { none }
}

// Returns 0 if there's none.
fn orientation(details: [u8]) -> u32 {
  order: ByteOrder = if details.starts_with("II") { :little } else { :big }
  var input = cursor.new(details)
  _ = input.bytes(2)
  if input.u16(order) != 42 { return 0 }
  _ = input.bytes(Int(input.u32(order)) - 8)
  for _ in 0..input.u16(order) {
    (tag, kind, _count) = (input.u16(order), input.u16(order), input.u32(order))
    var value = cursor.new(input.bytes(4))
    if tag != orientation_tag { continue }
    return if kind == 3 { value.u16(order) } else { value.u32(order) }
  }

  0
}

fn with_orientation(turn: u16) -> List<u8> {
  var bare = concat(["MM\0*"])
  bare.put_be32(8)  // where the fields are
  bare.put_be16(1)  // how many there are
  bare.put_be16(orientation_tag)
  bare.put_be16(3)  // It has 16-bit numbers,
  bare.put_be32(1)  // and just one.
  bare.put_be16(turn)
  bare.put_be16(0)
  bare.put_be32(0)  // No more fields follow.
  bare
}
