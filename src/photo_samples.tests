// Small real pictures, as lists of their parts, so that a test can put other parts among them. None
// of this uses the code that cleans a photo.
import codec
import crc

pub type Format = jpeg | png | webp | gif
pub type Part = List<u8>

pub const position = "GPS 51.5007 N 0.1246 W"

pub fn hex(text: Str) -> List<u8> {
  codec.from_hex(text.replace(" ", "")) else panic("that's hex")
}

pub fn segment(marker: u8, body: [u8]) -> Part {
  var part: Part = [0xff, marker]
  part.put_be16(u16(body.size + 2))
  part + body
}

pub fn png_chunk(name: Str, body: [u8]) -> Part {
  var part = Part()
  part.put_be32(u32(body.size))
  part.extend(concat([name, body]))
  part.put_be32(crc.crc32(0, part[4..]))
  part
}

pub fn webp_chunk(name: Str, body: [u8]) -> Part {
  var part = concat([name])
  part.put_le32(u32(body.size))
  concat([part, body, List.filled(body.size % 2, u8(0))])
}

pub fn gif_extension(label: u8, blocks: [Part]) -> Part {
  var part: Part = [0x21, label]
  for block in blocks { part.extend(concat([[u8(block.size)], block])) }
  part + [0]
}

// Each is 4 pixels by 2, green on the left and red on the right.
pub fn picture(format: Format) -> List<Part> {
  match format {
    :jpeg => [
      segment(0xe0, concat(["JFIF\0", hex("0101 00 0001 0001 00 00")])),
      segment(0xdb, concat([[0], List.filled(64, u8(3))])),
      segment(0xdb, concat([[1], List.filled(64, u8(4))])),
      segment(0xc0, hex("080002000403012200021101031101")),
      segment(0xc4, hex("00010100000000000000000000000000000007")),
      segment(0xc4, hex("100100030000000000000000000000000000010232")),
      segment(0xc4, hex("01010100000000000000000000000000000708")),
      segment(0xc4, hex("110001010900000000000000000000000000030102040632357173b2")),
      segment(0xda, hex("03010002110311003f00")) + hex("91d33000994adec95b4b96482d49f0c3"),
    ]
    :png => [
      png_chunk("IHDR", hex("00000004000000020806000000")),
      png_chunk("IDAT", hex("780162b22f36f90fc2170c14fe833013031a00000000ffff")),
      png_chunk("IDAT", hex("0300c906080d")),
    ]
    :webp => [webp_chunk("VP8L", hex("2f034000000ff0b9deff449e867dfe030f6588e87f00"))]
    :gif => [hex("2c 0000 0000 0400 0200 00 02 05 0498106052 00")]
  }
}

pub fn file(format: Format, parts: [Part]) -> List<u8> {
  body = parts.flat_map(part => copy part)
  match format {
    :jpeg => concat([hex("ffd8"), body, hex("ffd9")])
    :png => concat([hex("89504e470d0a1a0a"), body, png_chunk("IEND", [])])
    :webp => webp_chunk("RIFF", concat(["WEBP", webp_header(parts), body]))
    :gif => concat(["GIF89a", hex("0400 0200 80 00 00 3f7334 d03020"), body, ";"])
  }
}

// This says which kinds of chunk follow.
fn webp_header(parts: [Part]) -> Part {
  flags: List<(Text, Int)> = [("ICCP", 32), ("ALPH", 16), ("EXIF", 8), ("XMP ", 4), ("ANIM", 2)]
  present = flags.filter(flag => parts.any(part => part.starts_with(flag.0)))
  webp_chunk("VP8X", concat([[u8(present.sum(flag => flag.1))], hex("000000 030000 010000")]))
}

// Exif as a camera writes it, with a position. An orientation of 6 is a quarter turn clockwise.
pub fn camera_exif(orientation: u8) -> List<u8> {
  concat([
    "II*\0",
    hex("08000000 0200"),
    hex("1201 0300 01000000 {orientation.hex(2)}000000"),
    hex("2588 0400 01000000 26000000 00000000"),  // where the GPS fields are
    hex("0100 1c00 0700 {position.size.hex(2)}000000 38000000 00000000"),
    position,
  ])
}

// Exif that has nothing but an orientation.
pub fn bare_exif(orientation: u8) -> List<u8> {
  hex("4d4d002a 00000008 0001 0112 0003 00000001 00{orientation.hex(2)}0000 00000000")
}

pub fn exif_segment(exif: [u8]) -> Part { segment(0xe1, concat(["Exif\0\0", exif])) }

pub fn xmp(format: Format) -> Part {
  text = "<x:xmpmeta><exif:GPSLatitude>{position}</exif:GPSLatitude></x:xmpmeta>"
  match format {
    :jpeg => segment(0xe1, concat(["http://ns.adobe.com/xap/1.0/\0", text]))
    :png => png_chunk("iTXt", concat(["XML:com.adobe.xmp\0\0\0\0\0", text]))
    :webp => webp_chunk("XMP ", text)
    // It isn't cut into blocks, but ends with a countdown that leads any reader to its end.
    :gif =>
      concat([hex("21ff0b"), "XMP DataXMP", text, [1], List.filled_by(256, i => u8(255 - i)), [0]])
  }
}

// ## Parts to add

pub fn exif_part(format: Format, exif: [u8]) -> Part {
  match format {
    :jpeg => exif_segment(exif)
    :png => png_chunk("eXIf", exif)
    :webp => webp_chunk("EXIF", exif)
    :gif => panic("a GIF has no Exif")
  }
}

// Parts that decide a picture's colors, or how it plays.
fn needed_parts(format: Format) -> List<Part> {
  match format {
    :jpeg => [
      segment(0xe2, concat(["ICC_PROFILE\0", [1, 1], "a profile"])),
      segment(0xee, concat(["Adobe", hex("0064 0000 0000 01")])),
      segment(0xdd, hex("0010")),
    ]
    :png => [
      png_chunk("iCCP", "ICC\0\0a profile"),
      png_chunk("sRGB", [0]),
      png_chunk("gAMA", hex("0000b18f")),
      png_chunk("cHRM", List.filled(32, u8(1))),
      png_chunk("cICP", hex("0c0d0001")),
      png_chunk("PLTE", hex("3f7334 d03020")),
      png_chunk("tRNS", hex("ff80")),
      png_chunk("acTL", hex("00000001 00000000")),
    ]
    :webp => [webp_chunk("ICCP", "a profile"), webp_chunk("ALPH", hex("00 ffffffffffffff00"))]
    :gif => [
      gif_extension(0xff, [concat(["ICCRGBG1012"]), concat(["a "]), concat(["profile"])]),
      gif_extension(0xff, [concat(["NETSCAPE2.0"]), hex("01 0000")]),
      gif_extension(0xf9, [hex("01 0a00 01")]),
    ]
  }
}

// The picture, with all of those. A PNG has to begin with its header.
pub fn full_picture(format: Format) -> List<Part> {
  (parts, header) = (picture(format), if format is :png { 1 } else { 0 })
  parts[..header] + needed_parts(format) + parts[header..]
}

// Parts that hold a position. `letter` makes up the names of some that no standard has.
pub fn telling_parts(format: Format, letter: u8) -> List<Part> {
  (lower, upper) = (Char('a' + letter % 26), Char('A' + letter % 26))
  text = concat([position])
  others: List<Part> = match format {
    :jpeg => [
      segment(0xfe, text),
      segment(0xe0 + letter % 30, text),
      segment(0xe0, concat(["JFXX\0", [0x10], file(:jpeg, [xmp(:jpeg)] + picture(:jpeg))])),
      segment(0xe2, concat(["MPF\0", text])),
      segment(0xed, concat(["Photoshop 3.0\08BIM", text])),
    ]
    :png => [
      png_chunk("tEXt", concat(["Comment\0", text])),
      png_chunk("zTXt", concat(["Raw profile type exif\0\0", text])),
      png_chunk("{lower}{upper}Px", text),
    ]
    :webp => [webp_chunk("C2PA", text), webp_chunk("{upper}{lower}XY", text + [letter])]
    :gif => [
      gif_extension(0xfe, [text, text]),
      gif_extension(0x01, [List.filled(12, u8(0)), text]),
      gif_extension(0xff, [concat(["CAMERA{upper}{lower}1.0"]), text]),
      gif_extension(2 + letter % 200, [text]),
    ]
  }

  others + [xmp(format)]
}
