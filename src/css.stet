// Finds and changes the references in a style sheet or a style attribute.
import html/css_syntax { is_ident_byte }
import ./reference { Purpose, Reference, Target }

const spaces = ascii_set(" \t\r\n\u{c}")
const between_images = ascii_set(" \t\r\n\u{c},")
const word_bytes = ascii_set_where(c => c.is_letter() or c.is_digit() or c is '.' | '-')
const line_breaks = ascii_set("\r\n\u{c}")

// An address that's written at `start..end`, without its quotes.
data Span { start: Int, end: Int, purpose: Purpose }

// Works as `rewriting.rewrite` does. Everything but the addresses stays as it was written.
pub fn rewrite(css: Str, relink: fn(Reference) -> Target?) -> Text {
  var changed = "", copied = 0
  for span in find_addresses(css) {
    found = Reference.new(unescape(css[span.start..span.end]), span.purpose)

    // This names an element of the page itself, such as a gradient.
    if found.address.starts_with("#") { continue }

    target = relink(found) else continue
    changed.add(css[copied..span.start])
    changed.add(target.address())
    copied = span.end
  }

  changed + css[copied..]
}

// Disables each url() and image-set() that may name a local file outside the note's folder, by
// putting a # first in it. Crafted CSS can hide one from `rewrite`, so this looks at every bracket,
// even in what seems to be a comment or a string.
pub fn confine(css: Str) -> Text {
  var confined = "", copied = 0, at = 0
  while at < css.size {
    start = at
    end = end_of_run(css, start, c => is_ident_byte(c))
    at = end + 1
    if css.get(end) != '(' { continue }

    name = unescape(css[start..end]).lower_ascii()
    first = css.bytes.skip(at, spaces)
    if name.ends_with("url") and read_address(css, first).0.may_name_outside_file()
        or name.ends_with("image-set") and not is_plain_set(css, first) {
      mark_at = if name.ends_with("url") and is_quote(css.get(first)) { first + 1 } else { first }
      confined.add("{css[copied..mark_at]}#")
      copied = mark_at
    }
  }

  confined + css[copied..]
}

// Whether an image-set has only harmless addresses, types and resolutions. Anything else, such as
// a var(), could bring in a string from elsewhere, which would become an address.
fn is_plain_set(css: Str, start: Int) -> Bool {
  var at = css.bytes.skip(start, between_images)
  while css.get(at) is not none | some(')') {
    end = end_of_plain_item(css, at) else return false
    at = css.bytes.skip(end, between_images)
  }

  true
}

fn end_of_plain_item(css: Str, start: Int) -> Int? {
  if is_quote(css[start]) { return end_of_plain_address(css, start) }

  word_end = css.bytes.skip(start, word_bytes)
  if css.get(word_end) != '(' {
    return if word_end > start { word_end } else { none }
  }

  name = css[start..word_end].lower_ascii()
  first = css.bytes.skip(word_end + 1, spaces)
  if not (name == "url" or name == "type" and is_quote(css.get(first))) { return none }
  end = css.bytes.skip(try end_of_plain_address(css, first), spaces)
  if css.get(end) == ')' { end + 1 } else { none }
}

fn end_of_plain_address(css: Str, start: Int) -> Int? {
  (found, end) = read_address(css, start)

  // A bracket could begin another set, and then the rest would be read again for each one.
  if found.may_name_outside_file() or found.address.has('(') { none } else { end }
}

// Returns the address that begins at `start`, with or without quotes, and the offset after it.
fn read_address(css: Str, start: Int) -> (Reference, Int) {
  if is_quote(css.get(start)) {
    end = end_of_run(css, start + 1, c => c != css[start] and not line_breaks.has(c))
    return (Reference.new(unescape(css[start + 1..end]), :backdrop), min(end + 1, css.size))
  }

  end = end_of_run(css, start, c => c is not '(' | ')')
  (Reference.new(unescape(css[start..end]), :backdrop), end)
}

fn is_quote(byte: u8?) -> Bool { byte is some('"' | '\'') }

fn find_addresses(css: Str) -> List<Span> {
  var spans = List<Span>(), at = 0
  var subject = ""              // the property or at-rule that the current statement begins with
  var functions = List<Text>()  // the names before the brackets that are open
  while at < css.size {
    byte = css[at]
    if css.bytes[at..].starts_with("/*") {
      at = css.bytes[at + 2..].find_bytes("*/").map(size => at + size + 4) else css.size
    } else if byte is '"' | '\'' {
      end = end_of_run(css, at + 1, c => c != byte and not line_breaks.has(c))
      if takes_address(functions.last() else subject) {
        spans.push(Span { start: at + 1, end, purpose: purpose_of(subject) })
      }

      at = end + 1
    } else if is_ident_byte(byte) or byte is '@' | '\\' {
      end = end_of_run(css, if byte == '@' { at + 1 } else { at }, c => is_ident_byte(c))
      name = unescape(css[at..end]).lower_ascii()
      at = end
      if subject.is_empty() or byte == '@' { subject = name }
      if css.get(at) != '(' { continue }

      at = css.bytes.skip(at + 1, spaces)
      functions.push(name)
      if name == "url" and css.get(at) is not some('"' | '\'') {
        address_end = end_of_run(css, at, c => c != ')')
        spans.push(Span { start: at, end: address_end, purpose: purpose_of(subject) })
        at = address_end
      }
    } else {
      match byte {
        '(' => functions.push("")
        ')' => _ = functions.pop()
        ';' | '{' | '}' => subject = ""
        else => {}
      }

      at += 1
    }
  }

  spans
}

// Whether a string that's directly in this function or at-rule is an address.
fn takes_address(name: Str) -> Bool {
  name is "url" | "image-set" | "-webkit-image-set" | "@import"
}

fn purpose_of(subject: Str) -> Purpose {
  // At-rules and these properties name style sheets, fonts and scripts.
  if subject.starts_with("@") or subject is "src" | "behavior" { return :link }
  if subject == "content" { :picture } else { :backdrop }
}

// Returns where the run of escapes and accepted bytes that begins at `start` ends.
fn end_of_run(css: Str, start: Int, accepts: fn(u8) -> Bool) -> Int {
  var at = start
  while at < css.size {
    if css[at] == '\\' {
      at += 1 + read_escape(css[at + 1..]).1
    } else if accepts(css[at]) {
      at += 1
    } else {
      break
    }
  }

  at
}

fn unescape(written: Str) -> Text {
  var text = "", rest = written
  while rest.cut('\\') is (before, some(after)) {
    (meaning, size) = read_escape(after)
    text.add(before)
    text.add(meaning)
    rest = after[size..]
  }

  text + rest
}

// Returns what the escape after a backslash stands for, and its size.
fn read_escape(after: Str) -> (Text, Int) {
  digits = after.bytes.first_items(6)
  size = digits.find_where(c => c.to_digit(16) is none) else digits.size
  code = digits[..size].parse_digits(16) else {
    escaped = if after.starts_with("\r\n") { "\r\n" } else { after.first_chars(1) }
    return (escaped.trim_chars(line_breaks), escaped.size)
  }

  meaning = if code == 0 { '\u{fffd}' } else { Char.of(u32(code)) else '\u{fffd}' }
  if after[size..].starts_with("\r\n") { return ("{meaning}", size + 2) }
  ends_with_space = after.get(size) is some(next) and spaces.has(next)
  ("{meaning}", if ends_with_space { size + 1 } else { size })
}
