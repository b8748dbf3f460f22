import ../photo_samples {
  Part, bare_exif, camera_exif, file, full_picture, hex, picture, png_chunk, position, xmp,
}

fn png_with(part: Part) -> List<u8> { file(:png, picture(:png)[..1] + [part] + picture(:png)[1..]) }

test "a PNG with nothing to drop is unchanged, even if it's animated" {
  frame = [png_chunk("fcTL", List.filled(26, u8(0))), png_chunk("fdAT", hex("00000002 7801"))]
  expect clean(file(:png, full_picture(:png) + frame)) == file(:png, full_picture(:png) + frame)
}

test "a PNG keeps its orientation, and its color profile under a plain title" {
  expect clean(png_with(png_chunk("eXIf", camera_exif(6))))
    == png_with(png_chunk("eXIf", bare_exif(6)))
  expect clean(png_with(png_chunk("iCCP", "{position}\0\0a profile")))
    == png_with(png_chunk("iCCP", "ICC\0\0a profile"))
}

test "a chunk about colors is dropped if it's too large or has a wrong checksum, as in a viewer" {
  (plain, gamma) = (file(:png, picture(:png)), png_chunk("gAMA", hex("0000b18f")))
  expect clean(png_with(png_chunk(each("gAMA", "sRGB", "cHRM", "bKGD"), position))) == plain
  expect clean(png_with(gamma[..12] + hex("00000000"))) == plain
}

test "nothing is kept inside the last chunk" {
  expect clean(file(:png, picture(:png) + [png_chunk("IEND", position)]))
    == file(:png, picture(:png))
}

test "a PNG is refused if its pixels are missing, or have swallowed the next chunk" {
  expect clean(file(:png, picture(:png)[..1])) fails _

  var parts = picture(:png)
  parts[2].store_be32(0, u32(6 + xmp(:png).size))
  expect clean(file(:png, parts + [xmp(:png)])) fails _
}
