// Reads a mail message into the pieces that a note is made from.
import system
import extra/mime
import ./formats

pub data Message { bodies: List<Body>, parts: List<Part> }

// A stretch of the message's own text, as HTML. Some mail programs send several.
pub data Body { html: Text }

// A picture or another file that came with the message. `wanted_name` may be unsafe, or taken.
pub data Part { wanted_name: Text, is_image: Bool, contents: List<u8> }

pub type NotMail {}

NotMail is Shown {
  fn text(self) -> LogLine { "it isn't a mail message, since it has no header" }
}

const limits = mime.Limits { max_header_bytes: system.no_limit, max_parts: system.no_limit }

pub fn parse(source: [u8]) -> Message {
  (root, _) = mime.parse(source, limits)
  if root.headers.fields().is_empty() { fail NotMail {} }

  Message {
    bodies: root.body_parts("text/html").map(part => Body { html: as_html(part) }),
    parts: root.attachments().map(part => as_file(part)),
  }
}

fn as_file(part: mime.Part) -> Part {
  media_type = part.headers.content_type()
  wanted_name = formats.file_name(media_type, part.headers.file_name())
  Part {
    wanted_name,
    is_image: formats.is_image(media_type, wanted_name),
    contents: part.decoded_body_lossy(),
  }
}

fn as_html(part: mime.Part) -> Text {
  text = part.text_lossy()
  if part.headers.content_type() == "text/html" { return text }

  var html = `<div style="white-space: pre-wrap">`
  html.add_html_escaped(text)
  html + "</div>"
}
