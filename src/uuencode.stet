// Makes up for how the library reads uuencode, which it otherwise finds and decodes by itself.
import extra/mime

pub const end_line = "end"

pub fn is_encoding_of(part: mime.Part) -> Bool { part.headers.transfer_encoding() == :uuencode }

pub type TooCostly {}

TooCostly is Shown {
  fn text(self) -> LogLine { "it has a long header before too many tiny uuencoded files" }
}

const max_growth = 100

// The library copies a text's header for each file that's uuencoded in it. This fails if the copies
// would be many times the size of the text itself. Any line that may begin a file counts as one.
pub fn check_cost(part: mime.Part) {
  for inner in part.parts { check_cost(inner) }
  if part.headers.content_type() != "text/plain" { return }

  var files = 0
  for line in part.body.split('\n') {
    if line.strip_prefix("begin ") is some(['0'..='9', ..]) { files += 1 }
  }

  header_size = part.headers.raw.size
  if i128(files) * header_size > i128(header_size + part.body.size) * max_growth {
    fail TooCostly {}
  }
}

// A stretch of the message, by its offsets.
data Span { start: Size, end: Size }

// Visits the parts that `body_parts` returns for HTML, but leaves a block in its text if it has a
// short line, since it may be only words. The library would take it out, and pad that line.
pub fn for_each_text(root: mime.Part, visit: fn(mime.Part)) {
  var masked = copy root, kept = Map<Int, List<Span>>()
  mask(edit masked, edit kept)
  for text in masked.body_parts("text/html") {
    spans = kept.get(text.start) else {
      visit(text)
      continue
    }

    for span in spans {
      body = root.body[span.start - root.body_start..span.end - root.body_start]
      if body.trim().is_empty() { continue }  // The library leaves these out too.
      visit(mime.Part { ..text, body, start: span.start, body_start: span.start, end: span.end })
    }
  }
}

// Gives each text that has such a block a body with none, so that the library chooses it as it
// would any words. Adds the spans around that text's whole blocks to `kept`, by its offset.
fn mask(edit part: mime.Part, edit kept: Map<Int, List<Span>>) {
  if part.is_multipart {
    for edit inner in part.parts { mask(edit inner, edit kept) }
    return
  }

  var spans = List<Span>(), start = part.body_start, has_short_block = false
  for file in part.attachments() {
    // The part itself is among these if it's a file. A block has no header in the message.
    if file.start < file.body_start or not is_encoding_of(file) { continue }
    if has_short_line(file.body) {
      has_short_block = true
    } else {
      spans.push(Span { start, end: file.start })
      start = file.end
    }
  }

  if not has_short_block { return }
  kept[part.start] = spans + [Span { start, end: part.end }]
  part.body = "words"
}

// A line's first character gives a count of bytes, and each three of those take four characters.
fn has_short_line(block: [u8]) -> Bool {
  for written in (block.cut('\n').1 else []).split('\n') {
    line = written.strip_suffix("\r") else written
    if line.is_empty() or line.trim_end() == end_line.bytes { continue }
    promised = Int(line[0] -% ' ') % 64
    if line.size - 1 < promised.ceil_div(3) * 4 { return true }
  }

  false
}
