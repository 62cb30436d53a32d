// Assembles a note's page from its rewritten bodies, with our own head and heading.
import html
import markup
import html/editing
import ./raw_text

const separator = "\n<hr>\n"

// A mail program runs no scripts, and a browser shouldn't either, least of all from a local file.
const head: Html = """
  <meta charset="utf-8">
  <meta http-equiv="Content-Security-Policy" content="default-src 'none'; img-src 'self' file:; style-src 'unsafe-inline'; font-src data:; base-uri 'none'; form-action 'none'">
  """

// Makes one page of `sections`, which were rewritten or are our own, with `heading` above.
pub fn assemble(title: Str?, sections: [Text], heading: Html = "") -> Text {
  var page = sections.map(section => with_drawings_closed(closed(section))).join(separator)
  page.insert(start_of_body(page), heading.text())
  title_element: Html = if title is some(words) { "<title>{words}</title>\n" } else { "" }
  page.insert(editing.place_in_head(page), "{head.text()}\n{title_element.text()}")
  page
}

// Returns an offset that's past what the page's head holds, and before anything that's shown.
fn start_of_body(page: Str) -> Int {
  var tokens = html.tokenizer(page), is_in_raw_text = false
  var start = tokens.position
  while tokens.next() is some(token) {
    match token {
      :start(tag) if tag.name == "body" => return tokens.position
      :start(tag) if raw_text.belongs_in_head(tag.name) => is_in_raw_text = true
      :start(tag) if tag.name is "html" | "head" | "meta" | "link" | "base" => {}
      :end(name) if is_in_raw_text or name == "head" => is_in_raw_text = false
      :text(text) if is_in_raw_text or text.is_blank() => {}
      :comment(_) => {}
      :start(_) | :end(_) | :text(_) => break
    }

    if not is_in_raw_text { start = tokens.position }
  }

  start
}

// Ends a comment or an element of raw text that's still open, as in a message that was cut short.
// It would swallow the sections that follow.
fn closed(section: Str) -> Text {
  if is_closed(section) { return section }

  var last_tag = ""
  for token in html.tokenizer(section) {
    if token is :start(tag) { last_tag = tag.name }
  }

  endings: List<Text> = ["-->", "]]>", "</{last_tag}>"]
  section + (endings.first_where(ending => is_closed(section + ending)) else "")
}

fn is_closed(section: Str) -> Bool {
  probe = section + separator.trim_end()
  var ends_in_tag = false
  for token in html.tokenizer(probe) { ends_in_tag = token is :start(_) }
  ends_in_tag
}

// Ends any SVG or MathML that's still open. Each section was rewritten as if it began in HTML.
fn with_drawings_closed(take section: Text) -> Text {
  var open = List<Text>()
  for token in html.tokenizer(section) {
    match token {
      :start(tag) if tag.name is "svg" | "math" and not tag.is_self_closing => open.push(tag.name)
      :end(name) if open.last() == name => _ = open.pop()
      else => {}
    }
  }

  for name in reverse open { section.add("</{name}>") }
  section
}
