// Works on the tree of parts that the library reads from a message.
import system
import extra/mime
import ./cid
import ./untyped_pictures
import ./uuencode

pub const limits = mime.Limits { max_header_bytes: system.no_limit, max_parts: system.no_limit }

// Readies a tree for the library to pick out its texts and attachments, or fails if that would take
// too much memory. This may replace any part's header, even the root's.
pub fn prepare(edit root: mime.Part) {
  untyped_pictures.label(edit root)  // This comes first, so that a picture isn't costed as text.
  uuencode.check_cost(root)
}

pub fn is_html(part: mime.Part) -> Bool { part.headers.content_type() == "text/html" }

// Knows which multipart/related parts are around each part of a tree.
pub type Nesting { by_offset: Map<Int, cid.Groups> = Map() }

pub fn Nesting.new(root: mime.Part) -> Nesting {
  var nesting = Nesting {}
  nesting.add(root, [])
  nesting
}

pub fn Nesting.groups_around(self, part: mime.Part) -> cid.Groups {
  @by_offset.get(part.start) else []
}

fn Nesting.add(edit self, part: mime.Part, around: [Int]) {
  if not around.is_empty() { @by_offset[part.start] = around }
  var inside: cid.Groups = copy around
  if part.headers.content_type() == "multipart/related" { inside.insert(0, part.start) }
  for inner in part.parts { @add(inner, inside) }
}
