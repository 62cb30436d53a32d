// Reads a mail message into the pieces that a note is made from.
import extra/mime
import ./charsets
import ./cid
import ./epilogue
import ./formats
import ./mime_tree { is_html, limits }
import ./uuencode

pub data Message {
  subject: Text?,
  sender: Text?,
  recipients: Text?,
  date: Text?,
  id: List<u8>? = none,  // its Message-ID, unless that's empty
  bodies: List<Body> = [],
  parts: List<Part> = [],
  damage: List<Text> = [],  // what's wrong with its structure or its text
}

// A stretch of the message's own text, as HTML. Some mail programs send several.
pub data Body { html: Text, groups: cid.Groups }

// A picture or another file that came with the message. `wanted_name` may be unsafe, or taken.
pub data Part {
  label: cid.Label,
  wanted_name: Text,
  is_image: Bool,
  is_never_image: Bool,  // If neither is true, a browser may still be able to show it.
  contents: List<u8>,    // as much as could be decoded
  damage: Text?,
}

pub type NotMail {}

NotMail is Shown {
  fn text(self) -> LogLine { "it isn't a mail message, since it has no header" }
}

pub fn parse(source: [u8]) -> Message {
  var (root, problems) = mime.parse(source, limits)
  if root.headers.fields().is_empty() { fail NotMail {} }

  var mail = Message {
    subject: root.headers.get_text("subject"),
    sender: root.headers.get_text("from"),
    recipients: root.headers.get_text("to"),
    date: root.headers.get_text("date"),
    id: id_in(root.headers),
  }

  label_pictures(edit root)
  uuencode.check_cost(root)

  var groups = Map<Int, cid.Groups>()
  find_groups(root, [], edit groups)

  for problem in problems { mail.damage.push("{problem}") }
  var lacks_html = true
  uuencode.for_each_text(root, part => {
    mail.add_body(part, groups.get(part.start) else [])
    if is_html(part) { lacks_html = false }
  })

  // The message's own parts come first, so that they win if an attached message repeats an ID.
  attachments = root.attachments()
  for part in attachments {
    // Some senders put their HTML where the standard doesn't count it as the message's text.
    if lacks_html and is_html(part) and part.headers.file_name() is none {
      mail.add_body(part, groups.get(part.start) else [])
    } else {
      mail.parts.push(as_file(part, groups.get(part.start) else []))
    }
  }

  var spent_ids = Set<List<u8>>()
  for part in attachments { mail.add_images_within(part, 1, edit spent_ids) }

  if epilogue.text_of(root) is some(text) {
    mail.bodies.push(Body { html: plain_as_html(text), groups: [] })
  }

  mail
}

// `Headers.get` would convert the bytes, and could make two IDs alike.
fn id_in(headers: mime.Headers) -> List<u8>? {
  fields = headers.fields()
  field = try fields.first_where(named => named.name.equals_no_case_ascii("message-id"))
  id = field.unfolded_value()
  if id is [] | ['<', '>'] { none } else { id }
}

// Gives an image's header to each picture that was sent with no name, and with no type or as plain
// text. The library goes by headers alone, so it would show that as text, or leave it out.
fn label_pictures(edit part: mime.Part) {
  is_unlabeled = part.headers.file_name() is none
    and (part.headers.content_type() == "text/plain" or part.headers.get("content-type") is none)
  if is_unlabeled and formats.binary_picture_type(part.decoded_body_lossy()) is some(media_type) {
    var header = concat(["Content-Type: {media_type}\n"])
    for name in ["Content-ID", "Content-Transfer-Encoding"] {
      if part.headers.get(name) is some(value) { header += concat(["{name}: ", value, "\n"]) }
    }

    part.headers = mime.Headers.parse(header)
    part.parts.clear()  // In a digest, a part with no type was read as a message.
  }

  for edit inner in part.parts { label_pictures(edit inner) }
}

// If `part` is an attached message, adds its images, and those of the messages attached to it.
// `spent_ids` has the IDs of those messages' parts so far that are never images. Such a part isn't
// added, so a later image has to lose that ID, or it would be shown in the part's place.
fn Message.add_images_within(
  edit self,
  part: mime.Part,
  depth: Int,
  edit spent_ids: Set<List<u8>>,
) {
  if not formats.is_message(part.headers.content_type()) { return }
  if depth > limits.max_depth {
    @damage.push_unique("{mime.RecoverableError.too_deep}")
    return
  }

  if part.parts.first() is some(attached) { return @add_images_of(attached, depth, edit spent_ids) }

  // One that has a transfer encoding hasn't been parsed yet.
  decoded = part.decoded_body_lossy()
  var (attached, problems) = mime.parse(decoded, limits)
  label_pictures(edit attached)
  uuencode.check_cost(attached)
  for problem in problems { @damage.push_unique("in an attached message: {problem}") }
  @add_images_of(attached, depth, edit spent_ids)
}

fn Message.add_images_of(
  edit self,
  attached: mime.Part,
  depth: Int,
  edit spent_ids: Set<List<u8>>,
) {
  for part in attached.attachments() {
    var file = as_file(part, [])
    if file.label.id is some(id) {
      if file.is_never_image { spent_ids.add(id) }
      if spent_ids.has(id) { file.label.id = none }
    }

    if file.is_image { @parts.push(file) }
    @add_images_within(part, depth + 1, edit spent_ids)
  }
}

// Maps the offset of each part that's in a multipart/related to those that are around it.
fn find_groups(part: mime.Part, around: [Int], edit groups: Map<Int, cid.Groups>) {
  if not around.is_empty() { groups[part.start] = around }
  var inside: cid.Groups = copy around
  if part.headers.content_type() == "multipart/related" { inside.insert(0, part.start) }
  for inner in part.parts { find_groups(inner, inside, edit groups) }
}

fn Message.add_body(edit self, part: mime.Part, take groups: cid.Groups) {
  text = charsets.decode(part, edit @damage)
  html = if is_html(part) { text } else { plain_as_html(text) }
  @bodies.push(Body { html, groups })
}

pub fn plain_as_html(text: Str) -> Text {
  var html = `<div style="white-space: pre-wrap">`
  html.add_html_escaped(text)
  html + "</div>"
}

fn as_file(part: mime.Part, take groups: cid.Groups) -> Part {
  id = part.headers.get("content-id").map(field => copy cid.of_field(field))

  var damage: Text? = none
  contents = part.decoded_body_strict() catch e {
    damage = "{e}"
    part.decoded_body_lossy()
  }

  name = part.headers.file_name()
  media_type = formats.type_of_part(part.headers.content_type(), name, contents)
  wanted_name = formats.file_name(media_type, name)
  is_never_image = formats.is_never_image(part.headers.content_type(), contents)
  is_image = not is_never_image and formats.is_image(media_type, name else "")
  if is_image and contents.is_empty() { damage = damage else "the image is empty" }
  Part { label: cid.Label { id, groups }, wanted_name, is_image, is_never_image, contents, damage }
}
