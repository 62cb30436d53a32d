// Reads a mail message into the pieces that a note is made from.
import extra/mime
import ./attached_messages
import ./charsets
import ./cid
import ./epilogue
import ./mime_tree { is_html, limits }
import ./parts { Part }
import ./plain_text
import ./uuencode

pub data Message {
  subject: Text?,
  sender: Text?,
  recipients: Text?,
  date: Text?,
  id: List<u8>? = none,  // its Message-ID, unless that's empty
  bodies: List<Body> = [],
  parts: List<Part> = [],
  damage: List<Text> = [],  // what's wrong with its structure or its text
}

// A stretch of the message's own text, as HTML. Some mail programs send several.
pub data Body { html: Text, groups: cid.Groups }

pub type NotMail {}

NotMail is Shown {
  fn text(self) -> LogLine { "it isn't a mail message, since it has no header" }
}

pub fn parse(source: [u8]) -> Message {
  var (root, problems) = mime.parse(source, limits)
  var mail = Message.from_header(root.headers)  // Preparing the tree may replace this header.
  for problem in problems { mail.damage.push("{problem}") }

  mime_tree.prepare(edit root)
  attachments = root.attachments()
  mail.add_own_contents(root, attachments)

  // These come after the message's own parts, which then win if an ID is repeated.
  mail.parts.append(attached_messages.images_in(attachments, edit mail.damage))

  if epilogue.text_of(root) is some(text) {
    mail.bodies.push(Body { html: plain_text.as_html(text), groups: [] })
  }

  mail
}

fn Message.from_header(headers: mime.Headers) -> Message {
  if headers.fields().is_empty() { fail NotMail {} }

  Message {
    subject: headers.get_text("subject"),
    sender: headers.get_text("from"),
    recipients: headers.get_text("to"),
    date: headers.get_text("date"),
    id: id_in(headers),
  }
}

// `Headers.get` would convert the bytes, and could make two IDs alike.
fn id_in(headers: mime.Headers) -> List<u8>? {
  fields = headers.fields()
  field = try fields.first_where(named => named.name.equals_no_case_ascii("message-id"))
  id = field.unfolded_value()
  if id is [] | ['<', '>'] { none } else { id }
}

// Adds the message's texts as bodies, and its attachments as parts.
fn Message.add_own_contents(edit self, root: mime.Part, attachments: [mime.Part]) {
  nesting = mime_tree.Nesting.new(root)
  var lacks_html = true
  uuencode.for_each_text(root, part => {
    @add_body(part, nesting.groups_around(part))
    if is_html(part) { lacks_html = false }
  })

  for part in attachments {
    // Some senders put their HTML where the standard doesn't count it as the message's text.
    if lacks_html and is_html(part) and part.headers.file_name() is none {
      @add_body(part, nesting.groups_around(part))
    } else {
      @parts.push(Part.new(part, nesting.groups_around(part)))
    }
  }
}

fn Message.add_body(edit self, part: mime.Part, take groups: cid.Groups) {
  text = charsets.decode(part, edit @damage)
  html = if is_html(part) { text } else { plain_text.as_html(text) }
  @bodies.push(Body { html, groups })
}
