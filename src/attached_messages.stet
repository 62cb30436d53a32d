// Takes the images out of the messages that are attached to a message, however deeply.
import extra/mime
import ./formats
import ./mime_tree { limits }
import ./parts { Part }

// Returns the images in those of `attachments` that are messages, in order. Adds what's wrong with
// those messages to `damage`, unless it's there already.
pub fn images_in(attachments: [mime.Part], edit damage: List<Text>) -> List<Part> {
  var found = Images {}
  for part in attachments { found.search(part, 1, edit damage) }
  found.images
}

type Images {
  images: List<Part> = [],

  // The IDs of the parts so far that are never images. Such a part isn't taken out, so a later
  // image has to lose that ID, or it would be shown in the part's place.
  spent_ids: Set<List<u8>> = Set(),
}

// Does nothing unless `part` is a message.
fn Images.search(edit self, part: mime.Part, depth: Int, edit damage: List<Text>) {
  if not formats.is_message(part.headers.content_type()) { return }
  if depth > limits.max_depth {
    damage.push_unique("{mime.RecoverableError.too_deep}")
    return
  }

  if part.parts.first() is some(attached) { return @add_from(attached, depth, edit damage) }

  // One that has a transfer encoding hasn't been parsed yet.
  decoded = part.decoded_body_lossy()
  var (attached, problems) = mime.parse(decoded, limits)
  mime_tree.prepare(edit attached)
  for problem in problems { damage.push_unique("in an attached message: {problem}") }
  @add_from(attached, depth, edit damage)
}

fn Images.add_from(edit self, attached: mime.Part, depth: Int, edit damage: List<Text>) {
  for part in attached.attachments() {
    var file = Part.new(part, [])
    if file.label.id is some(id) {
      if file.kind == :never_image { @spent_ids.add(id) }
      if @spent_ids.has(id) { file.label.id = none }
    }

    if file.kind == :image { @images.push(file) }
    @search(part, depth + 1, edit damage)
  }
}
