// A GIF is a header, and then frames and extensions. Their data comes in blocks of up to 255 bytes.
import cursor { Cursor }
import ./damage { Damaged }

pub fn is_gif(file: [u8]) -> Bool { file.starts_with("GIF87a") or file.starts_with("GIF89a") }

pub fn clean(file: [u8]) -> List<u8> {
  var input = cursor.new(file)
  header = input.bytes(13)
  var cleaned = header + palette(edit input, header[10]), has_frame = false
  loop {
    match input.u8() {
      ',' => {
        has_frame = true
        place = input.bytes(9)
        colors = palette(edit input, place[8])
        code_size = input.bytes(1)
        cleaned.extend(concat([",", place, colors, code_size, blocks(edit input)]))
      }
      '!' => {
        label = input.u8()
        needed = needed_of(label, blocks(edit input)) else continue
        cleaned.extend(concat(["!", [label], needed, [0]]))
      }
      ';' => break
      0 => {}  // Some programs leave a stray one after a frame.
      else => fail Damaged {}
    }
  }

  if not has_frame { fail Damaged {} }
  cleaned.push(';')
  cleaned
}

fn palette(edit input: Cursor, flags: u8) -> [u8] {
  from input

  input.bytes(if flags & 0x80 == 0 { 0 } else { 6 << (flags & 7) })
}

// Each block begins with its size, and an empty one is the last.
fn blocks(edit input: Cursor) -> [u8] {
  from input

  var ahead = cursor.new(input.rest)
  while not ahead.bytes(Int(ahead.u8())).is_empty() {}
  input.bytes(ahead.position())
}

// The blocks of an extension that are needed, without the empty one.
fn needed_of(label: u8, all: [u8]) -> [u8]? {
  from all

  // A frame's delay, and its transparent color.
  if label == 0xf9 and all.starts_with("\x04") { return all.slice(0, 5) }
  if label != 0xff { return none }
  if all.starts_with("\x0bICCRGBG1012") { return all[..all.size - 1] }

  // How many times it plays.
  is_loop = all.starts_with("\x0bNETSCAPE2.0\x03\x01") or all.starts_with("\x0bANIMEXTS1.0\x03\x01")
  if is_loop { all.slice(0, 16) } else { none }
}
