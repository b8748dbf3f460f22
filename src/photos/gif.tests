import ../photo_samples { file, full_picture, gif_extension, hex, picture, position, xmp }

test "each frame of a GIF is kept, with its own palette and delay, but not what's between them" {
  delay = gif_extension(0xf9, [hex("00 3200 00")])
  frame = hex("2c 0000 0000 0100 0100 81 000000 3b3b3b 212121 2c2c2c 02 01 44 01 01 00")
  expect clean(file(:gif, full_picture(:gif) + [xmp(:gif), hex("00"), delay, xmp(:gif), frame]))
    == file(:gif, full_picture(:gif) + [delay, frame])
}

test "an extension that's needed loses any blocks beyond its own" {
  (label, needed) = each(
    (u8(0xf9), [hex("01 0a00 01")].list()),
    (u8(0xff), [concat(["NETSCAPE2.0"]), hex("01 0300")].list()),
    (u8(0xff), [concat(["ANIMEXTS1.0"]), hex("01 0300")].list()),
  )

  expect clean(file(:gif, [gif_extension(label, needed + [concat([position])])] + picture(:gif)))
    == file(:gif, [gif_extension(label, needed)] + picture(:gif))
}

test "a GIF is refused if it has no frame, or something that's neither a frame nor an extension" {
  expect clean(file(:gif, [xmp(:gif)])) fails _
  expect clean(file(:gif, picture(:gif) + [concat([position])])) fails _
}
