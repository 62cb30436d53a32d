// Finds the text that follows the line that closes a message's body, which the library passes over.
//
// In a mailbox, it may be a whole message whose From line wasn't recognized.
import extra/mime
import ./uuencode

// Returns none if there's only white space.
pub fn text_of(root: mime.Part) -> Text? {
  rest = after_body(root)
  if rest.trim().is_empty() { return none }
  mime.decode_web_page_lossy(rest, "text/plain")
}

fn after_body(root: mime.Part) -> [u8] {
  if not root.is_multipart {
    return if uuencode.is_encoding_of(root) { after_line(root, uuencode.end_line) } else { [] }
  }

  // An inner multipart may have the same boundary, so go by where the last part ends.
  if root.parts.last() is some(last) {
    return root.body[last.end - root.body_start..].trim_start().cut('\n').1 else []
  }

  boundary = root.headers.param_lossy("content-type", "boundary") else return []
  after_line(root, "--{boundary}--")
}

// Returns what follows the first such line in a part's body, or nothing if it has none.
fn after_line(part: mime.Part, wanted: Str) -> [u8] {
  from part

  var rest = part.body
  while rest.cut('\n') is (line, some(after)) {
    if line.trim_end() == wanted.bytes { return after }
    rest = after
  }

  []
}
