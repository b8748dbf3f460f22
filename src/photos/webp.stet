// A WebP is one chunk that holds the others. Each frame of an animation holds chunks of its own.
import cursor { Cursor }
import ./damage { Damaged }
import ./exif

pub fn is_webp(file: [u8]) -> Bool {
  file.starts_with("RIFF") and file.slice(8, 12) == "WEBP".bytes
}

// The header's first byte says which kinds of chunk the file has.
const profile_alpha_and_animation = 0x32
const exif_flag = 0x08

pub fn clean(file: [u8]) -> List<u8> {
  var outer = cursor.new(file)
  var input = cursor.new(next_chunk(edit outer).1)
  _ = input.bytes(4)
  var flags: u8? = none, canvas = List<u8>(), chunks = List<u8>()
  var has_exif = false, has_pixels = false
  while not input.is_at_end() {
    (name, body) = next_chunk(edit input)
    match name {
      "VP8X" => {
        if flags is not none or not chunks.is_empty() or body.size != 10 { fail Damaged {} }
        flags = body[0] & profile_alpha_and_animation
        canvas = body[4..].list()
      }
      "ICCP" => put(edit chunks, name, body)
      "ANIM" => put(edit chunks, name, body.slice(0, 6) else fail Damaged {})
      "ANMF" => {
        has_pixels = true
        put(edit chunks, name, clean_frame(body))
      }
      "ALPH" | "VP8 " | "VP8L" if not has_pixels => {
        has_pixels = name != "ALPH"
        put(edit chunks, name, body)
      }
      "EXIF" if flags is some(others) and not has_exif => {
        has_exif = true
        put(edit chunks, name, exif.only_orientation(body) else continue)
        flags = others | exif_flag
      }
      else => {}
    }
  }

  if not has_pixels { fail Damaged {} }
  var start = concat(["WEBP"]), cleaned = List<u8>()
  if flags is some(kept) { put(edit start, "VP8X", [kept, 0, 0, 0] + canvas) }
  put(edit cleaned, "RIFF", start + chunks)
  cleaned
}

fn clean_frame(frame: [u8]) -> List<u8> {
  var input = cursor.new(frame)
  var cleaned = input.bytes(16).list()  // its place, size and delay
  loop {
    (name, body) = next_chunk(edit input)
    if name is "ALPH" | "VP8 " | "VP8L" { put(edit cleaned, name, body) }
    if name is "VP8 " | "VP8L" { return cleaned }
  }
}

// A chunk is padded to an even size, though some programs forget that for the last.
fn next_chunk(edit input: Cursor) -> (Str, [u8]) {
  from input

  name = input.bytes(4).utf8() else fail Damaged {}
  body = input.bytes(Int(input.le32()))
  if body.size % 2 == 1 and not input.is_at_end() { _ = input.u8() }
  (name, body)
}

fn put(edit chunks: List<u8>, name: Str, body: [u8]) {
  chunks.extend(name)
  chunks.put_le32(u32(body.size))
  chunks.extend(body)
  if body.size % 2 == 1 { chunks.push(0) }
}
