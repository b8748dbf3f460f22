import ../photo_samples {
  Part, bare_exif, camera_exif, file, full_picture, hex, picture, position, webp_chunk, xmp,
}

test "a WebP's header says truly which chunks are left" {
  exif_with = [0, 6].map(turn => webp_chunk("EXIF", camera_exif(u8(turn))))
  parts = full_picture(:webp)
  expect clean(file(:webp, parts + [exif_with[0], xmp(:webp)])) == file(:webp, parts)
  expect clean(file(:webp, parts + [exif_with[1], xmp(:webp)]))
    == file(:webp, parts + [webp_chunk("EXIF", bare_exif(6))])
}

test "a WebP with no header keeps just its pixels" {
  plain = concat(["WEBP", picture(:webp)[0]])
  sent = plain + webp_chunk("EXIF", camera_exif(6)) + xmp(:webp)
  expect clean(webp_chunk("RIFF", sent)) == webp_chunk("RIFF", plain)
}

fn frame_of(parts: [Part]) -> Part {
  place = hex("000000 000000 030000 010000 640000 00")
  webp_chunk("ANMF", place + parts.flat_map(part => copy part))
}

test "each frame of a WebP keeps its pixels and their transparency, and nothing else" {
  (pixels, alpha) = (webp_chunk("VP8 ", "odd"), webp_chunk("ALPH", [0]))
  looping = webp_chunk("ANIM", hex("ffffffff 0000"))
  sent = [looping, frame_of([xmp(:webp), alpha, pixels]), frame_of(picture(:webp) + [xmp(:webp)])]
  expect clean(file(:webp, sent))
    == file(:webp, [looping, frame_of([alpha, pixels]), frame_of(picture(:webp))])
}

test "a second picture in a still WebP is dropped" {
  expect clean(file(:webp, picture(:webp) + [webp_chunk("VP8L", position)]))
    == file(:webp, picture(:webp))
}

test "a WebP is refused if it or one of its frames has no pixels, or it has two headers" {
  expect clean(file(:webp, [xmp(:webp)])) fails _
  expect clean(file(:webp, [frame_of([xmp(:webp)])])) fails _
  expect clean(file(:webp, [webp_chunk("VP8X", position[..10])] + picture(:webp))) fails _
}
