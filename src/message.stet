// Reads a mail message into the pieces that a note is made from.
import system
import extra/mime
import ./cid
import ./formats

pub data Message { subject: Text?, bodies: List<Body>, parts: List<Part> }

// A stretch of the message's own text, as HTML. Some mail programs send several.
// `group` identifies the multipart/related that it's in.
pub data Body { html: Text, group: Int? }

// A picture or another file that came with the message. `wanted_name` may be unsafe, or taken.
pub data Part { label: cid.Label, wanted_name: Text, is_image: Bool, contents: List<u8> }

pub type NotMail {}

NotMail is Shown {
  fn text(self) -> LogLine { "it isn't a mail message, since it has no header" }
}

const limits = mime.Limits { max_header_bytes: system.no_limit, max_parts: system.no_limit }

pub fn parse(source: [u8]) -> Message {
  (root, _) = mime.parse(source, limits)
  if root.headers.fields().is_empty() { fail NotMail {} }

  var groups = Map<Int, Int>()
  find_groups(root, none, edit groups)
  Message {
    subject: root.headers.get_text("subject"),
    bodies: root.body_parts("text/html")
      .map(part => Body { html: as_html(part), group: groups.get(part.start) }),
    parts: root.attachments().map(part => as_file(part, groups.get(part.start))),
  }
}

// Maps the offset of each part that's in a multipart/related to the offset of the innermost one.
fn find_groups(part: mime.Part, group: Int?, edit groups: Map<Int, Int>) {
  if group is some(start) { groups[part.start] = start }
  inner_group = if part.headers.content_type() == "multipart/related" { part.start } else { group }
  for inner in part.parts { find_groups(inner, inner_group, edit groups) }
}

fn as_file(part: mime.Part, group: Int?) -> Part {
  id = part.headers.get("content-id").map(field => copy cid.of_field(field))
  media_type = part.headers.content_type()
  wanted_name = formats.file_name(media_type, part.headers.file_name())
  Part {
    label: cid.Label { id, group },
    wanted_name,
    is_image: formats.is_image(media_type, wanted_name),
    contents: part.decoded_body_lossy(),
  }
}

fn as_html(part: mime.Part) -> Text {
  text = part.text_lossy()
  if part.headers.content_type() == "text/html" { return text }

  var html = `<div style="white-space: pre-wrap">`
  html.add_html_escaped(text)
  html + "</div>"
}
