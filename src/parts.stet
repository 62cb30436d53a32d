// Decodes the pictures and other files that come with a message.
import extra/mime
import ./cid
import ./formats

// `wanted_name` may be unsafe, or taken.
pub data Part {
  label: cid.Label,
  wanted_name: Text,
  kind: formats.Kind,
  contents: List<u8>,  // as much as could be decoded
  damage: Text?,
}

pub fn Part.new(part: mime.Part, take groups: cid.Groups) -> Part {
  id = part.headers.get("content-id").map(field => copy cid.of_field(field))

  var damage: Text? = none
  contents = part.decoded_body_strict() catch e {
    damage = "{e}"
    part.decoded_body_lossy()
  }

  (labeled, name) = (part.headers.content_type(), part.headers.file_name())
  media_type = formats.type_for_saving_part(labeled, name, contents)
  wanted_name = formats.file_name(media_type, name)
  kind = formats.kind_of(labeled, media_type, name, contents)
  if kind == :image and contents.is_empty() { damage = damage else "the image is empty" }
  Part { label: cid.Label { id, groups }, wanted_name, kind, contents, damage }
}
