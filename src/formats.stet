// The picture formats that mail carries, and their file extensions.

table Format | media_types: Str                        | extensions: Str {
  png        | "image/png image/x-png image/apng"      | "png apng"
  jpeg       | "image/jpeg image/jpg image/pjpeg"      | "jpg jpeg jpe jfif"
  gif        | "image/gif"                             | "gif"
  webp       | "image/webp"                            | "webp"
  avif       | "image/avif"                            | "avif"
  heic       | "image/heic image/heif"                 | "heic heif"
  bmp        | "image/bmp image/x-ms-bmp"              | "bmp"
  tiff       | "image/tiff"                            | "tiff tif"
  ico        | "image/x-icon image/vnd.microsoft.icon" | "ico"
  svg        | "image/svg+xml"                         | "svg"
}

fn format_of_type(media_type: Str) -> Format? {
  Format.all.first_where(format => format.media_types.words().has(media_type))
}

fn format_of_name(name: Str) -> Format? {
  extension = (try name.cut_last('.').1).lower_ascii()
  Format.all.first_where(format => format.extensions.words().has(extension))
}

// Some mail programs send every file as application/octet-stream, so the name counts too.
pub fn is_image(media_type: Str, name: Str) -> Bool {
  if is_message(media_type) { return false }
  media_type.starts_with("image/") or format_of_name(name) is not none
}

pub fn is_message(media_type: Str) -> Bool { media_type is "message/rfc822" | "message/global" }

fn default_name(media_type: Str) -> Str {
  if is_message(media_type) { return "message.eml" }
  if media_type.starts_with("image/") { "image" } else { "attachment" }
}

// Returns the name to ask for, given the sender's. A picture's ends in a picture's extension.
pub fn file_name(media_type: Str, given: Str?) -> Text {
  name = given else default_name(media_type)
  format = format_of_type(media_type) else return name

  // A browser knows an SVG file only by its extension. It knows the others by their contents.
  if format_of_name(name) is some(named) and (named == :svg) == (format == :svg) { return name }
  "{name}.{format.extensions.cut(' ').0}"
}

expect file_name("image/jpeg", none) == "image.jpg"
expect file_name("image/jpeg", "Cat.JPEG") == "Cat.JPEG"
expect file_name("image/png", "mislabeled.jpg") == "mislabeled.jpg"
expect file_name("image/png", "run.exe") == "run.exe.png"
expect file_name("image/svg+xml", "logo.png") == "logo.png.svg"
expect file_name("application/pdf", "receipt.pdf") == "receipt.pdf"
expect is_image("application/octet-stream", "cat.GIF")
expect not is_image("application/pdf", "png")
