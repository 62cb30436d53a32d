// Reads a mail message into the pieces that a note is made from.
import extra/mime
import ./charsets
import ./cid
import ./epilogue
import ./formats
import ./mime_tree { is_html, limits }
import ./uuencode

pub data Message {
  subject: Text?,
  sender: Text?,
  recipients: Text?,
  date: Text?,
  id: List<u8>? = none,  // its Message-ID, unless that's empty
  bodies: List<Body> = [],
  parts: List<Part> = [],
  damage: List<Text> = [],  // what's wrong with its structure or its text
}

// A stretch of the message's own text, as HTML. Some mail programs send several.
pub data Body { html: Text, groups: cid.Groups }

// A picture or another file that came with the message. `wanted_name` may be unsafe, or taken.
pub data Part {
  label: cid.Label,
  wanted_name: Text,
  is_image: Bool,
  is_never_image: Bool,  // If neither is true, a browser may still be able to show it.
  contents: List<u8>,    // as much as could be decoded
  damage: Text?,
}

pub type NotMail {}

NotMail is Shown {
  fn text(self) -> LogLine { "it isn't a mail message, since it has no header" }
}

pub fn parse(source: [u8]) -> Message {
  var (root, problems) = mime.parse(source, limits)
  if root.headers.fields().is_empty() { fail NotMail {} }

  var mail = Message {
    subject: root.headers.get_text("subject"),
    sender: root.headers.get_text("from"),
    recipients: root.headers.get_text("to"),
    date: root.headers.get_text("date"),
    id: id_in(root.headers),
  }

  mime_tree.prepare(edit root)
  nesting = mime_tree.Nesting.new(root)

  for problem in problems { mail.damage.push("{problem}") }
  var lacks_html = true
  uuencode.for_each_text(root, part => {
    mail.add_body(part, nesting.groups_around(part))
    if is_html(part) { lacks_html = false }
  })

  // The message's own parts come first, so that they win if an attached message repeats an ID.
  attachments = root.attachments()
  for part in attachments {
    // Some senders put their HTML where the standard doesn't count it as the message's text.
    if lacks_html and is_html(part) and part.headers.file_name() is none {
      mail.add_body(part, nesting.groups_around(part))
    } else {
      mail.parts.push(as_file(part, nesting.groups_around(part)))
    }
  }

  var spent_ids = Set<List<u8>>()
  for part in attachments { mail.add_images_within(part, 1, edit spent_ids) }

  if epilogue.text_of(root) is some(text) {
    mail.bodies.push(Body { html: plain_as_html(text), groups: [] })
  }

  mail
}

// `Headers.get` would convert the bytes, and could make two IDs alike.
fn id_in(headers: mime.Headers) -> List<u8>? {
  fields = headers.fields()
  field = try fields.first_where(named => named.name.equals_no_case_ascii("message-id"))
  id = field.unfolded_value()
  if id is [] | ['<', '>'] { none } else { id }
}

// If `part` is an attached message, adds its images, and those of the messages attached to it.
// `spent_ids` has the IDs of those messages' parts so far that are never images. Such a part isn't
// added, so a later image has to lose that ID, or it would be shown in the part's place.
fn Message.add_images_within(
  edit self,
  part: mime.Part,
  depth: Int,
  edit spent_ids: Set<List<u8>>,
) {
  if not formats.is_message(part.headers.content_type()) { return }
  if depth > limits.max_depth {
    @damage.push_unique("{mime.RecoverableError.too_deep}")
    return
  }

  if part.parts.first() is some(attached) { return @add_images_of(attached, depth, edit spent_ids) }

  // One that has a transfer encoding hasn't been parsed yet.
  decoded = part.decoded_body_lossy()
  var (attached, problems) = mime.parse(decoded, limits)
  mime_tree.prepare(edit attached)
  for problem in problems { @damage.push_unique("in an attached message: {problem}") }
  @add_images_of(attached, depth, edit spent_ids)
}

fn Message.add_images_of(
  edit self,
  attached: mime.Part,
  depth: Int,
  edit spent_ids: Set<List<u8>>,
) {
  for part in attached.attachments() {
    var file = as_file(part, [])
    if file.label.id is some(id) {
      if file.is_never_image { spent_ids.add(id) }
      if spent_ids.has(id) { file.label.id = none }
    }

    if file.is_image { @parts.push(file) }
    @add_images_within(part, depth + 1, edit spent_ids)
  }
}

fn Message.add_body(edit self, part: mime.Part, take groups: cid.Groups) {
  text = charsets.decode(part, edit @damage)
  html = if is_html(part) { text } else { plain_as_html(text) }
  @bodies.push(Body { html, groups })
}

pub fn plain_as_html(text: Str) -> Text {
  var html = `<div style="white-space: pre-wrap">`
  html.add_html_escaped(text)
  html + "</div>"
}

fn as_file(part: mime.Part, take groups: cid.Groups) -> Part {
  id = part.headers.get("content-id").map(field => copy cid.of_field(field))

  var damage: Text? = none
  contents = part.decoded_body_strict() catch e {
    damage = "{e}"
    part.decoded_body_lossy()
  }

  name = part.headers.file_name()
  media_type = formats.type_of_part(part.headers.content_type(), name, contents)
  wanted_name = formats.file_name(media_type, name)
  is_never_image = formats.is_never_image(part.headers.content_type(), contents)
  is_image = not is_never_image and formats.is_image(media_type, name else "")
  if is_image and contents.is_empty() { damage = damage else "the image is empty" }
  Part { label: cid.Label { id, groups }, wanted_name, is_image, is_never_image, contents, damage }
}
