// A PNG is a series of chunks, each with a name and a checksum.
import crc
import cursor
import ./damage { Damaged }
import ./exif

pub const signature: [u8] = [0x89, 'P', 'N', 'G', '\r', '\n', 0x1a, '\n']

// Whether a chunk is part of the picture or its colors, and has no room for anything else.
fn is_needed(name: Str, size: Size) -> Bool {
  match name {
    "IHDR" => size == 13
    "IDAT" | "fdAT" => true
    "PLTE" => size <= 768
    "tRNS" => size <= 256
    "sRGB" => size == 1
    "gAMA" | "cICP" | "sBIT" => size <= 4
    "bKGD" => size <= 6
    "cLLI" | "acTL" => size == 8
    "mDCV" => size == 24
    "fcTL" => size == 26
    "cHRM" => size == 32
    else => false
  }
}

pub fn clean(file: [u8]) -> List<u8> {
  var input = cursor.new(file)
  var cleaned = input.bytes(signature.size).list()
  var has_exif = false, has_pixels = false
  loop {
    size = Int(input.be32())
    (chunk, checksum) = (input.bytes(4 + size), input.be32())
    (name, body) = (chunk[..4].utf8() else fail Damaged {}, chunk[4..])
    if name == "IEND" { break }

    // A wrong checksum may mean that the chunk has swallowed the next one.
    is_whole = crc.crc32(0, chunk) == checksum
    if is_whole and is_needed(name, body.size) {
      has_pixels = has_pixels or name == "IDAT"
      put(edit cleaned, name, body)
    } else if is_whole and name == "iCCP" {
      (_title, some(profile)) = body.cut(0) else continue
      put(edit cleaned, name, concat(["ICC\0", profile]))
    } else if is_whole and name == "eXIf" and not has_exif {
      has_exif = true
      put(edit cleaned, name, exif.only_orientation(body) else continue)
    } else if chunk[0] is not 'a'..='z' {
      fail Damaged {}  // A capital letter means that the picture can't be drawn without it.
    }
  }

  if not has_pixels { fail Damaged {} }
  put(edit cleaned, "IEND", [])
  cleaned
}

fn put(edit cleaned: List<u8>, name: Str, body: [u8]) {
  cleaned.put_be32(u32(body.size))
  cleaned.extend(name)
  cleaned.extend(body)
  cleaned.put_be32(crc.crc32(crc.crc32(0, name), body))
}
