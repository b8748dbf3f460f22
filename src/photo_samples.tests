// Small real pictures, as lists of their parts, so that a test can put other parts among them. None
// of this uses the code that cleans a photo.
import codec
import crc

pub type Format = jpeg | png | webp | gif
pub type Part = List<u8>

pub const position = "GPS 51.5007 N 0.1246 W"

pub fn hex(text: Str) -> List<u8> {
  codec.from_hex(text.replace(" ", "")) else panic("that's hex")
}

pub fn segment(marker: u8, body: [u8]) -> Part {
  var part: Part = [0xff, marker]
  part.put_be16(u16(body.size + 2))
  part + body
}

pub fn png_chunk(name: Str, body: [u8]) -> Part {
  var part = Part()
  part.put_be32(u32(body.size))
  part.extend(concat([name, body]))
  part.put_be32(crc.crc32(0, part[4..]))
  part
}

pub fn webp_chunk(name: Str, body: [u8]) -> Part {
  var part = concat([name])
  part.put_le32(u32(body.size))
  concat([part, body, List.filled(body.size % 2, u8(0))])
}

pub fn gif_extension(label: u8, blocks: [Part]) -> Part {
  var part: Part = [0x21, label]
  for block in blocks { part.extend(concat([[u8(block.size)], block])) }
  part + [0]
}

// Each is 4 pixels by 2, green on the left and red on the right.
pub fn picture(format: Format) -> List<Part> {
  match format {
    :jpeg => [
      segment(0xe0, concat(["JFIF\0", hex("0101 00 0001 0001 00 00")])),
      segment(0xdb, concat([[0], List.filled(64, u8(3))])),
      segment(0xdb, concat([[1], List.filled(64, u8(4))])),
      segment(0xc0, hex("080002000403012200021101031101")),
      segment(0xc4, hex("00010100000000000000000000000000000007")),
      segment(0xc4, hex("100100030000000000000000000000000000010232")),
      segment(0xc4, hex("01010100000000000000000000000000000708")),
      segment(0xc4, hex("110001010900000000000000000000000000030102040632357173b2")),
      segment(0xda, hex("03010002110311003f00")) + hex("91d33000994adec95b4b96482d49f0c3"),
    ]
    :png => [
      png_chunk("IHDR", hex("00000004000000020806000000")),
      png_chunk("IDAT", hex("780162b22f36f90fc2170c14fe833013031a00000000ffff")),
      png_chunk("IDAT", hex("0300c906080d")),
    ]
    :webp => [webp_chunk("VP8L", hex("2f034000000ff0b9deff449e867dfe030f6588e87f00"))]
    :gif => [hex("2c 0000 0000 0400 0200 00 02 05 0498106052 00")]
  }
}

pub fn file(format: Format, parts: [Part]) -> List<u8> {
  body = parts.flat_map(part => copy part)
  match format {
    :jpeg => concat([hex("ffd8"), body, hex("ffd9")])
    :png => concat([hex("89504e470d0a1a0a"), body, png_chunk("IEND", [])])
    :webp => webp_chunk("RIFF", concat(["WEBP", webp_header(parts), body]))
    :gif => concat(["GIF89a", hex("0400 0200 80 00 00 3f7334 d03020"), body, ";"])
  }
}

// This says which kinds of chunk follow.
fn webp_header(parts: [Part]) -> Part {
  flags: List<(Text, Int)> = [("ICCP", 32), ("ALPH", 16), ("EXIF", 8), ("XMP ", 4), ("ANIM", 2)]
  present = flags.filter(flag => parts.any(part => part.starts_with(flag.0)))
  webp_chunk("VP8X", concat([[u8(present.sum(flag => flag.1))], hex("000000 030000 010000")]))
}

// Exif as a camera writes it, with a position. An orientation of 6 is a quarter turn clockwise.
pub fn camera_exif(orientation: u8) -> List<u8> {
  concat([
    "II*\0",
    hex("08000000 0200"),
    hex("1201 0300 01000000 {orientation.hex(2)}000000"),
    hex("2588 0400 01000000 26000000 00000000"),  // where the GPS fields are
    hex("0100 1c00 0700 {position.size.hex(2)}000000 38000000 00000000"),
    position,
  ])
}

// Exif that has nothing but an orientation.
pub fn bare_exif(orientation: u8) -> List<u8> {
  hex("4d4d002a 00000008 0001 0112 0003 00000001 00{orientation.hex(2)}0000 00000000")
}

pub fn exif_segment(exif: [u8]) -> Part { segment(0xe1, concat(["Exif\0\0", exif])) }

pub fn xmp(format: Format) -> Part {
  text = "<x:xmpmeta><exif:GPSLatitude>{position}</exif:GPSLatitude></x:xmpmeta>"
  match format {
    :jpeg => segment(0xe1, concat(["http://ns.adobe.com/xap/1.0/\0", text]))
    :png => png_chunk("iTXt", concat(["XML:com.adobe.xmp\0\0\0\0\0", text]))
    :webp => webp_chunk("XMP ", text)
    // It isn't cut into blocks, but ends with a countdown that leads any reader to its end.
    :gif => concat([hex("21ff0b"), "XMP DataXMP", text, [1], List.filled_by(256, i => u8(255 - i)), [0]])
  }
}
