// Decodes the pictures and other files that come with a message.
import extra/mime
import ./cid
import ./formats

// `wanted_name` may be unsafe, or taken.
pub data Part {
  label: cid.Label,
  wanted_name: Text,
  is_image: Bool,
  is_never_image: Bool,  // If neither is true, a browser may still be able to show it.
  contents: List<u8>,    // as much as could be decoded
  damage: Text?,
}

pub fn Part.new(part: mime.Part, take groups: cid.Groups) -> Part {
  id = part.headers.get("content-id").map(field => copy cid.of_field(field))

  var damage: Text? = none
  contents = part.decoded_body_strict() catch e {
    damage = "{e}"
    part.decoded_body_lossy()
  }

  name = part.headers.file_name()
  media_type = formats.type_of_part(part.headers.content_type(), name, contents)
  wanted_name = formats.file_name(media_type, name)
  is_never_image = formats.is_never_image(part.headers.content_type(), contents)
  is_image = not is_never_image and formats.is_image(media_type, name else "")
  if is_image and contents.is_empty() { damage = damage else "the image is empty" }
  Part { label: cid.Label { id, groups }, wanted_name, is_image, is_never_image, contents, damage }
}
