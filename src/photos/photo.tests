import ../photo_samples { camera_exif, exif_part, file, full_picture, position, telling_parts }

fn cleaned(bytes: [u8]) -> List<u8> {
  sent = Photo { client_file_name: "a.txt", client_content_type: "text/plain", bytes }
  copy clean(sent).bytes
}

fn telling_file(format: photo_samples.Format) -> List<u8> {
  var parts = full_picture(format) + telling_parts(format, 3)
  if format is not :gif { parts.insert(1, exif_part(format, camera_exif(6))) }
  file(format, parts)
}

test "a photo that's cut off anywhere is refused at its field" {
  whole = telling_file(each(photo_samples.Format.all))
  expect not cleaned(whole).contains(position)
  for size in 0..whole.size { expect cleaned(whole[..size]) fails e and e.field == "photo" }
}

test "a damaged photo is refused, or else comes out as one with nothing more to drop" (
  format: photo_samples.Format,
  damage: List<(u16, u8)>,
) {
  var bytes = telling_file(format)
  for (at, byte) in damage { bytes[at % bytes.size] = byte }
  once = cleaned(bytes) catch refusal {
    expect refusal.field == "photo"
    return
  }

  expect cleaned(once) == once
}
