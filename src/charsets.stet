// Decodes a message's text, and decides when a guess at its character set counts as damage.
import extra/mime
import ./mime_tree { is_html, limits }

// Returns as much of a text as can be read, and adds what's wrong with it to `damage`.
pub fn decode(part: mime.Part, edit damage: List<Text>) -> Text {
  unknown = charset_to_report(part)

  // Text that names no charset is read by a guess, which only counts as damage if it shows.
  text = part.text_strict() catch e {
    guessed = guess_text(part)
    if e is mime.DecodeError(_) or (unknown is none and guessed.contains("\u{fffd}")) {
      damage.push("the text: {e}")
    }

    guessed
  }

  if unknown is some(name) {
    damage.push("the text: its character set, \"{name}\", isn't known")
  }

  // ISO-2022-JP passes for UTF-8, but shows itself by its escapes.
  if text.has(0x1b) { guess_text(part) } else { text }
}

// Some mail programs label all text as US-ASCII. That mustn't overrule the HTML's own charset.
fn guess_text(part: mime.Part) -> Text {
  label = part.headers.param_lossy("content-type", "charset") else ""
  if not label.equals_no_case_ascii("us-ascii") { return part.text_lossy() }
  mime.decode_web_page_lossy(part.decoded_body_lossy(), part.headers.content_type())
}

// Returns the charset in a text's header if it isn't known, and nothing makes up for that.
fn charset_to_report(part: mime.Part) -> Text? {
  name = try part.headers.param_lossy("content-type", "charset")
  if part.decoded_body_lossy().utf8() is not none or not is_unknown_charset(name) { return none }
  if is_html(part) and has_known_meta_charset(part.text_lossy()) { none } else { name }
}

fn is_unknown_charset(name: Str) -> Bool {
  // The library takes these for no name at all.
  if name.lower_ascii() is "unknown" | "unknown-8bit" | "x-unknown" { return true }

  // An empty text can only be refused for its charset's name.
  header = "Content-Type: text/plain; charset*=utf-8''{name.percent_encode()}\n\n"
  _ = mime.parse(header, limits).0.text_strict() catch _ { return true }
  false
}

fn has_known_meta_charset(html: Str) -> Bool {
  // The first tag rules out an XML declaration, and the last byte rules out plain UTF-8.
  _ = mime.decode_web_page_strict(concat(["<html>", html, [0xff]]), "text/html") catch e {
    return e is not mime.DecodeError(:no_charset)
  }

  true
}
