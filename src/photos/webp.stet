// A WebP is one chunk that holds the others. Each frame of an animation holds chunks of its own.
import cursor { Cursor }
import ./damage { Damaged }
import ./exif

pub fn is_webp(file: [u8]) -> Bool {
  file.starts_with("RIFF") and file.slice(8, 12) == "WEBP".bytes
}

// The header's first byte says which kinds of chunk the file has.
const flags_at = 12
const profile_alpha_and_animation = 0x32
const exif_flag = 0x08

pub fn clean(file: [u8]) -> List<u8> {
  var outer = cursor.new(file)
  var input = cursor.new(next_chunk(edit outer).1)
  var chunks = input.bytes(4).list()
  var has_header = false, has_exif = false, has_pixels = false
  while not input.is_at_end() {
    (name, body) = next_chunk(edit input)
    match name {
      "VP8X" if chunks.size == 4 and body.size == 10 => {
        has_header = true
        put(edit chunks, name, [body[0] & profile_alpha_and_animation, 0, 0, 0] + body[4..])
      }
      "VP8X" => fail Damaged {}
      "ICCP" => put(edit chunks, name, body)
      "ANIM" => put(edit chunks, name, body.slice(0, 6) else fail Damaged {})
      "ANMF" => {
        has_pixels = true
        put(edit chunks, name, clean_frame(body))
      }
      "ALPH" | "VP8 " | "VP8L" if not has_pixels => {
        has_pixels = name != "ALPH"
        put(edit chunks, name, body)
      }
      "EXIF" if has_header and not has_exif => {
        has_exif = true
        put(edit chunks, name, exif.only_orientation(body) else continue)
        chunks[flags_at] |= exif_flag
      }
      else => {}
    }
  }

  if not has_pixels { fail Damaged {} }
  var cleaned = List<u8>()
  put(edit cleaned, "RIFF", chunks)
  cleaned
}

fn clean_frame(frame: [u8]) -> List<u8> {
  var input = cursor.new(frame)
  var cleaned = input.bytes(16).list()  // its place, size and delay
  loop {
    (name, body) = next_chunk(edit input)
    if name is "ALPH" | "VP8 " | "VP8L" { put(edit cleaned, name, body) }
    if name is "VP8 " | "VP8L" { return cleaned }
  }
}

// A chunk is padded to an even size, though some programs forget that for the last.
fn next_chunk(edit input: Cursor) -> (Str, [u8]) {
  from input

  name = input.bytes(4).utf8() else fail Damaged {}
  body = input.bytes(Int(input.le32()))
  if body.size % 2 == 1 and not input.is_at_end() { _ = input.u8() }
  (name, body)
}

fn put(edit chunks: List<u8>, name: Str, body: [u8]) {
  chunks.extend(name)
  chunks.put_le32(u32(body.size))
  chunks.extend(body)
  if body.size % 2 == 1 { chunks.push(0) }
}
