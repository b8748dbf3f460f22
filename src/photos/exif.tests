import ../photo_samples { bare_exif, camera_exif, hex }

test "each orientation is kept, in either byte order, and nothing else is" {
  turn = u8(each(1..=8))
  expect only_orientation(camera_exif(turn)) == bare_exif(turn)
  expect only_orientation(concat([label, camera_exif(turn)])) == bare_exif(turn)
  expect only_orientation(bare_exif(turn)) == bare_exif(turn)
}

test "an orientation is found after a gap and another field, and as a 32-bit number" {
  maker = "010f 0002 00000004 41424300"
  expect only_orientation(hex("4d4d002a 0000000a ffff 0002 {maker} 0112 0004 00000001 00000008"))
    == bare_exif(8)
}

test "Exif with no orientation that can be read is dropped whole" {
  expect only_orientation(camera_exif(u8(each(0, 9)))) is none
  expect only_orientation(camera_exif(6)[..each(0, 7, 21)]) is none
  expect only_orientation(hex("4d4d002a {each("ffffffff", "00000000", "00000008")} 0000")) is none
}
