// A JPEG is a series of segments, each with a marker. The picture's data follows each scan's
// segment, and runs up to the next marker.
import cursor { Cursor }
import ./damage { Damaged }
import ./exif

pub const signature: [u8] = [0xff, 0xd8]

const start_of_scan = 0xda
const end_of_image = 0xd9

pub fn clean(file: [u8]) -> List<u8> {
  var input = cursor.new(file)
  var cleaned = input.bytes(signature.size).list()
  var has_exif = false, has_scan = false
  loop {
    _ = up_to_marker(edit input)  // Viewers skip stray bytes too.
    marker = input.bytes(2)[1]
    if marker == end_of_image { break }
    body = input.bytes(Int(input.be16()) - 2)
    match marker {
      // The first and last of these say how the colors are coded. The zeros mean no thumbnail.
      0xe0 if body.starts_with("JFIF\0") and body.size >= 14 =>
        put(edit cleaned, marker, body[..12] + [0, 0])
      0xe2 if body.starts_with("ICC_PROFILE\0") => put(edit cleaned, marker, body)
      0xee if body.starts_with("Adobe") and body.size >= 12 => put(edit cleaned, marker, body[..12])
      0xe1 if body.starts_with(exif.label) and not has_exif => {
        has_exif = true
        bare = exif.only_orientation(body) else continue
        put(edit cleaned, marker, concat([exif.label, bare]))
      }
      0xe0..=0xfe => {}  // details and comments
      _ if is_picture_segment(marker, body) => put(edit cleaned, marker, body)
      else => fail Damaged {}
    }

    if marker == start_of_scan {
      has_scan = true
      cleaned.extend(up_to_marker(edit input))
    }
  }

  if not has_scan { fail Damaged {} }
  cleaned.extend([0xff, end_of_image])
  cleaned
}

fn put(edit cleaned: List<u8>, marker: u8, body: [u8]) {
  cleaned.extend([0xff, marker])
  cleaned.put_be16(u16(body.size + 2))
  cleaned.extend(body)
}

// An 0xff isn't a marker if it's escaped by a 0, is padding, or only restarts the scan's coding.
fn up_to_marker(edit input: Cursor) -> [u8] {
  from input

  rest = input.rest
  for at in 1..rest.size {
    if rest[at - 1] == 0xff and rest[at] is not 0 | 0xff | 0xd0..=0xd7 {
      return input.bytes(at - 1)
    }
  }

  fail Damaged {}
}

// A segment has to be just the size of its contents, or it might have swallowed the next one.
fn is_picture_segment(marker: u8, body: [u8]) -> Bool {
  var input = cursor.new(body)
  match marker {
    0xdb => while not input.is_at_end() {  // quantization tables, of 8 or 16 bits
      _ = input.bytes(if input.u8() < 16 { 64 } else { 128 })
    }
    0xc4 => while not input.is_at_end() {  // Huffman tables
      _ = input.bytes(input.bytes(17)[1..].sum(count => Int(count)))
    }
    0xcc => return body.size <= 16                              // the tables for arithmetic coding
    0xc0..=0xcf => _ = input.bytes(3 * Int(input.bytes(6)[5]))  // the size and its components
    jpeg.start_of_scan => _ = input.bytes(2 * Int(input.u8()) + 3)
    0xdc | 0xdd => _ = input.be16()  // the number of lines, and the distance between restarts
    else => return false
  }

  input.is_at_end()
}
