// Decides a file's media type, its kind and its extension.
import html

// The picture formats that mail carries.
table Format | media_types: Str                        | extensions: Str {
  png        | "image/png image/x-png image/apng"      | "png apng"
  jpeg       | "image/jpeg image/jpg image/pjpeg"      | "jpg jpeg jpe jfif"
  gif        | "image/gif"                             | "gif"
  webp       | "image/webp"                            | "webp"
  avif       | "image/avif"                            | "avif"
  heic       | "image/heic image/heif"                 | "heic heif"
  bmp        | "image/bmp image/x-ms-bmp"              | "bmp"
  tiff       | "image/tiff"                            | "tiff tif"
  ico        | "image/x-icon image/vnd.microsoft.icon" | "ico"
  svg        | "image/svg+xml"                         | "svg"
}

fn Format.media_type(self) -> Text { @media_types.cut(' ').0 }

fn format_of_type(media_type: Str) -> Format? {
  Format.all.first_where(format => format.media_types.words().has(media_type))
}

fn format_of_name(name: Str) -> Format? {
  extension = (try name.cut_last('.').1).lower_ascii()
  Format.all.first_where(format => format.extensions.words().has(extension))
}

// Knows only the formats that mail commonly shows.
fn format_of_contents(contents: [u8]) -> Format? {
  if contents is [0x89, 'P', 'N', 'G', ..] { return :png }
  if contents is [0xff, 0xd8, 0xff, ..] { return :jpeg }
  if contents.starts_with("GIF87a") or contents.starts_with("GIF89a") { return :gif }
  if contents.starts_with("RIFF") and contents.slice(8, 12) == "WEBP".bytes { return :webp }
  if is_svg(contents) { :svg } else { none }
}

fn is_svg(contents: [u8]) -> Bool {
  markup = (contents.strip_prefix("\u{feff}") else contents).trim_start()
  if not markup.starts_with("<") { return false }

  text = markup.utf8_lossy()
  for token in html.tokenizer(text) {
    if token is :start(tag) { return tag.name == "svg" }
  }

  false
}

// Returns the media type to save a message's part as. Plain text that only begins like a picture
// keeps its label.
pub fn type_for_saving_part(labeled: Str, name: Str?, contents: [u8]) -> Text {
  is_words = labeled == "text/plain" and not contents.has(0) and not is_svg(contents)
  if is_words { labeled } else { corrected_type(labeled, name, contents) }
}

// Returns the media type to save the contents of a data: address as.
pub fn type_for_saving_data_url(labeled: Str, contents: [u8]) -> Text {
  corrected_type(labeled, none, contents)
}

// Senders often mislabel a picture, so its contents decide, unless it's plainly sent as something
// else.
fn corrected_type(labeled: Str, name: Str?, contents: [u8]) -> Text {
  may_be_picture = labeled.starts_with("image/")
    or labeled == "application/octet-stream"
    or (name is none and not is_message(labeled))
  if not may_be_picture { return labeled }

  format = format_of_contents(contents) else return labeled
  format.media_type()
}

// Returns the type of a part that would be read as text, if it's a PNG, JPEG, GIF or WebP. Words
// can begin as one does, but have no zero byte.
pub fn type_of_untyped_picture(contents: [u8]) -> Text? {
  if not contents.has(0) { return none }
  format = try format_of_contents(contents)
  if format != :svg { format.media_type() } else { none }
}

// Whether a part may stand where the HTML asks for a picture.
pub type Kind =
  | image
  | never_image  // It's plainly something else, even if its type or its name says otherwise.
  | other        // It isn't known to be an image, but a browser may still be able to show it.

// `labeled` is the type that the sender gave, and `media_type` is the one that it's saved as.
pub fn kind_of(labeled: Str, media_type: Str, name: Str?, contents: [u8]) -> Kind {
  if is_never_image(labeled, contents) { return :never_image }
  if is_image(media_type, name else "") { :image } else { :other }
}

// Some mail programs send every file as application/octet-stream, so the name counts too.
fn is_image(media_type: Str, name: Str) -> Bool {
  if is_message(media_type) { return false }
  media_type.starts_with("image/") or format_of_name(name) is not none
}

// Thunderbird gives this type to the notice that it leaves in place of a deleted file.
fn is_never_image(labeled: Str, contents: [u8]) -> Bool {
  start = contents.trim_start().first_items("<!doctype html".size).lower_ascii()
  labeled == "text/x-moz-deleted"
    or start.starts_with("%pdf")
    or start.starts_with("<html")
    or start.starts_with("<!doctype html")
}

pub fn is_message(media_type: Str) -> Bool { media_type is "message/rfc822" | "message/global" }

fn default_name(media_type: Str) -> Str {
  if is_message(media_type) { return "message.eml" }
  if media_type.starts_with("image/") { "image" } else { "attachment" }
}

// Returns the name to ask for, given the sender's. A picture's ends in a picture's extension.
pub fn file_name(media_type: Str, given: Str?) -> Text {
  name = given else default_name(media_type)
  format = format_of_type(media_type) else return name

  // A browser knows an SVG file only by its extension. It knows the others by their contents.
  if format_of_name(name) is some(named) and (named == :svg) == (format == :svg) { return name }
  "{name}.{format.extensions.cut(' ').0}"
}

expect file_name("image/jpeg", none) == "image.jpg"
expect file_name("image/jpeg", "Cat.JPEG") == "Cat.JPEG"
expect file_name("image/png", "mislabeled.jpg") == "mislabeled.jpg"
expect file_name("image/png", "run.exe") == "run.exe.png"
expect file_name("image/svg+xml", "logo.png") == "logo.png.svg"
expect file_name("application/pdf", "receipt.pdf") == "receipt.pdf"
expect is_image("application/octet-stream", "cat.GIF")
expect not is_image("application/pdf", "png")
