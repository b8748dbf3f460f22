import ../photo_samples {
  bare_exif, camera_exif, exif_segment, file, full_picture, hex, picture, position, segment, xmp,
}

test "a JPEG with nothing to drop is unchanged" {
  expect clean(file(:jpeg, full_picture(:jpeg))) == file(:jpeg, full_picture(:jpeg))
}

test "each scan is kept whole, with its escapes and restarts, but not what's between scans" {
  scan = segment(0xda, hex("01 0100 01 3f 00")) + hex("12 ff00 e1 ffd0 34 ffff00 ffd7 d9")
  sent = picture(:jpeg) + [xmp(:jpeg), concat([position]), scan, xmp(:jpeg), scan]
  expect clean(file(:jpeg, sent)) == file(:jpeg, picture(:jpeg) + [scan, scan])
}

test "a thumbnail is dropped, and so is anything else after a segment's own fields" {
  (jfif, adobe) = (hex("4a46494600 0101 00 0001 0001"), hex("41646f6265 0064 0000 0000 01"))
  sent = [segment(0xe0, concat([jfif, [7, 1], position])), segment(0xee, concat([adobe, position]))]
  expect clean(file(:jpeg, sent + picture(:jpeg)))
    == file(:jpeg, [segment(0xe0, jfif + [0, 0]), segment(0xee, adobe)] + picture(:jpeg))
}

test "only the first Exif turns the picture, as in a viewer" {
  (unturned, turned) = (exif_segment(camera_exif(0)), exif_segment(camera_exif(6)))
  expect clean(file(:jpeg, [unturned, turned] + picture(:jpeg))) == file(:jpeg, picture(:jpeg))
  expect clean(file(:jpeg, [turned, exif_segment(camera_exif(3))] + picture(:jpeg)))
    == file(:jpeg, [exif_segment(bare_exif(6))] + picture(:jpeg))
}

test "a segment that has swallowed the next one is refused" {
  var parts = picture(:jpeg)
  edit part = parts[each(1..parts.size)]
  part = segment(part[1], part[4..] + exif_segment(camera_exif(6)))
  expect clean(file(:jpeg, parts)) fails _
}

test "a JPEG is refused if it has no scan, or if another begins before it ends" {
  expect clean(file(:jpeg, picture(:jpeg)[..8])) fails _
  expect clean(file(:jpeg, picture(:jpeg) + [file(:jpeg, [xmp(:jpeg)] + picture(:jpeg))])) fails _
}
