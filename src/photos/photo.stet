// A photo's details can say where it was taken, which may be a learner's home. So only what's
// needed to draw it is kept: the picture, its colors and which way up it goes. Each format's module
// lists what it keeps, and not what it drops, and none of them decodes the picture.
import calls
import ./gif
import ./jpeg
import ./png
import ./webp

pub type Photo = calls.Upload<10_000_000>

pub fn clean(sent: Photo) -> Photo {
  // Those two only panic at a chunk of 4 GB, which is far more than can be sent.
  claim never panics except [png.put, webp.put]

  format = format_of(sent.bytes)
    else fail calls.invalid("Choose a photo that's a JPEG, PNG, WebP or GIF.", field: "photo")
  bytes = clean_as(format, sent.bytes) catch _ {
    fail calls.invalid(
      "That photo is damaged, so its location can't be removed. Choose another.",
      field: "photo",
    )
  }

  // Some camera apps name a file after its place.
  (name, kind) = ("photo.{format.name}", "image/{format.name}")
  Photo { client_file_name: name, client_content_type: kind, bytes }
}

type Format = jpeg | png | webp | gif

// The sender chooses a file's name and type, so only its bytes say what it is.
fn format_of(file: [u8]) -> Format? {
  if file.starts_with(jpeg.signature) { return :jpeg }
  if file.starts_with(png.signature) { return :png }
  if webp.is_webp(file) { return :webp }
  if gif.is_gif(file) { :gif } else { none }
}

fn clean_as(format: Format, file: [u8]) -> List<u8> {
  match format {
    :jpeg => jpeg.clean(file)
    :png => png.clean(file)
    :webp => webp.clean(file)
    :gif => gif.clean(file)
  }
}
