// Finds the pictures that were sent with no name, and with no type or as plain text. The library
// goes by headers alone, so it would show those as text, or leave them out.
import extra/mime
import ./formats

// Gives each such picture an image's header, in place of its own.
pub fn label(edit part: mime.Part) {
  is_unlabeled = part.headers.file_name() is none
    and (part.headers.content_type() == "text/plain" or part.headers.get("content-type") is none)
  if is_unlabeled
      and formats.type_of_untyped_picture(part.decoded_body_lossy()) is some(media_type) {
    var header = concat(["Content-Type: {media_type}\n"])
    for name in ["Content-ID", "Content-Transfer-Encoding"] {
      if part.headers.get(name) is some(value) { header += concat(["{name}: ", value, "\n"]) }
    }

    part.headers = mime.Headers.parse(header)
    part.parts.clear()  // In a digest, a part with no type was read as a message.
  }

  for edit inner in part.parts { label(edit inner) }
}
