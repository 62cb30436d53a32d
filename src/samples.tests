// Builds mail for the tests.
import codec
import ./catalog { Catalog }
import ./fingerprint
import ./message
import ./note

pub fn html(markup: Str) -> Text { "Content-Type: text/html; charset=utf-8\n\n{markup}" }

pub fn plain(text: Str) -> Text { "Content-Type: text/plain\n\n{text}" }

pub fn file(media_type: Str, name: Str, contents: [u8]) -> Text {
  """
    Content-Type: {media_type}
    Content-Disposition: attachment; filename="{name}"
    Content-Transfer-Encoding: base64

    {codec.base64(contents)}
    """
}

pub fn png(id: Str, name: Str, contents: [u8]) -> Text {
  "Content-ID: <{id}>\n" + file("image/png", name, contents)
}

// This ends a header, and has a whole PNG for its body.
pub const pixel = """
  Content-Transfer-Encoding: base64

  iVBORw0KGgoAAAANSUhEUgAAAAEAAAABCAYAAAAfFcSJAAAADUlEQVR42mNk+M9QDwADhgGAWjR9
  awAAAABJRU5ErkJggg==
  """

// A whole GIF, in Base64.
pub const gif = "R0lGODlhAQABAIAAAAAAAP///yH5BAEAAAAALAAAAAABAAEAAAIBRAA7"

pub fn with_content_id(id: Str, content_type: Str, rest: Str) -> Text {
  "Content-Type: {content_type}\nContent-ID: <{id}>\n{rest}"
}

pub const menu = with_content_id("a", "application/pdf; name=menu.pdf", "\n%PDF-1.4")
pub const logo = with_content_id("logo", "image/png; name=logo.png", pixel)

// The first bytes of real files.
pub fn picture_starts() -> List<List<u8>> {
  [
    concat([[0x89], "PNG\r\n\u{1a}\n"]),
    concat([[0xff, 0xd8, 0xff, 0xe0], "\u{0}\u{10}JFIF"]),
    concat(["GIF87a"]),
    concat(["GIF89a"]),
    concat(["RIFF\u{1a}\u{0}\u{0}\u{0}WEBPVP8L"]),
    concat([`<svg xmlns="http://www.w3.org/2000/svg"/>`]),
    concat(["\u{feff}<?xml version='1.0'?>\n<!-- a -->\n<!DOCTYPE svg [<!ENTITY a 'b'>]>\n<svg/>"]),
  ]
}

// Returns plain text with `files` uuencoded pictures in it, each of about `lines` lines.
pub fn uuencoded(header_size: Int, files: Int, lines: Int) -> Text {
  picture = "begin 644 a.png\n{"M{"04)#".repeat(15)}\n".repeat(lines)}#04)#\n`\nend\n"
  "Received: {"a".repeat(header_size)}\n\n{"Soup\n{picture}".repeat(files)}"
}

pub fn attached(source: Str) -> Text { "Content-Type: message/rfc822\n\n{source}" }

// The boundary is `kind` unless one is given, as it has to be to nest two of one kind.
pub fn multipart(kind: Str, parts: [Text], boundary: Str? = none) -> Text {
  source = binary_multipart(kind, parts.map(part => copy part.bytes), boundary)
  source.into_text() else panic("every part is text")
}

// Works as `multipart` does, for parts that may not be UTF-8.
pub fn binary_multipart(kind: Str, parts: [List<u8>], boundary: Str? = none) -> List<u8> {
  mark = boundary else kind
  var source = concat(["Content-Type: multipart/{kind}; boundary={mark}\n\n"])
  for part in parts { source += concat(["--{mark}\n", part, "\n"]) }
  source + concat(["--{mark}--\n"])
}

// Returns a multipart without its closing boundary, as if it had been cut short.
pub fn unclosed_multipart(kind: Str, parts: [Text]) -> Text {
  multipart(kind, parts).trim_suffix("--{kind}--\n")
}

// Returns a message from a shop to Ann, given its Date, its Subject and the rest.
pub fn from_shop(date: Str, subject: Str, rest: Str) -> Text {
  "From: Shop <shop@example.com>\nTo: ann@example.com\nDate: {date}\nSubject: {subject}\n{rest}"
}

pub const monday = "Mon, 4 Jan 2027 10:00:00 +0000"
pub const tuesday = "Tue, 5 Jan 2027 08:00:00 +0000"

// This is refused, since it would take too much memory.
pub const costly_message = "A: {"b".repeat(20_000)}\n\n{"begin 6\n".repeat(200)}"

pub const from_line = "From ann@example.com Mon Jan  4 10:00:00 2027\n"

// Each message has to end its last line, and to have no line that needs quoting.
pub fn mailbox_of(messages: [Text]) -> Text {
  messages.map(source => "{from_line}{source}\n").join("")
}

pub fn catalog_of(messages: [Text]) -> Catalog {
  var listed = Catalog.new()
  for source in messages {
    mail = message.parse(source) catch _ {
      _ = listed.add_unreadable()
      continue
    }

    identity = fingerprint.of(mail)
    if listed.add_if_duplicate(identity) { continue }
    _ = listed.add_note(mail, identity, note.from_message(mail))
  }

  listed
}
