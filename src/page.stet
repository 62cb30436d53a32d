// Finds and changes the references in a message's HTML.
import html
import html/editing
import html/scan
import ./css
import ./reference { Purpose, Reference, Target }
import ./srcset

// Asks `relink` about each reference, in order. If it returns a file, the reference is pointed at
// that. Tags that don't change stay exactly as they were written.
pub fn rewrite(source: Str, relink: fn(Reference) -> Target?) -> Text {
  var page = "", style: html.Tag? = none  // the start tag of the style element that's open
  for span in editing.spans_of(source) {
    written = source[span.lo..span.hi]
    match span.token {
      :start(tag) => {
        changed = rewrite_tag(tag, relink)
        if changed == tag { page.add(written) } else { page.add(editing.written(changed)) }
      }
      :text(_) if style is some(tag) => page.add(rewrite_sheet(written, tag.foreign, relink))
      :end(_) | :text(_) | :comment(_) => page.add(written)
    }

    if span.token is :start(tag) {
      style = if tag.name == "style" { tag } else { none }
    }

    if span.token is :end(_) { style = none }
  }

  page
}

fn rewrite_tag(take tag: html.Tag, relink: fn(Reference) -> Target?) -> html.Tag {
  has_fallback = tag.name == "source" or tag.get("src") is not none
  for edit attribute in tag.attributes {
    if attribute.0 == "style" {
      attribute.1 = css.rewrite(attribute.1, relink)
    } else if attribute.0 == "srcset" {
      attribute.1 = srcset.rewrite(attribute.1, has_fallback, relink)
    } else if purpose_of(tag.name, attribute.0) is some(purpose) {
      if relink(Reference.new(attribute.1, purpose)) is some(file) { attribute.1 = file.address() }
    }
  }

  tag
}

fn rewrite_sheet(written: Str, is_in_svg: Bool, relink: fn(Reference) -> Target?) -> Text {
  if not is_in_svg { return css.rewrite(scan.normalize_text(written), relink) }

  // In SVG, a style sheet is ordinary text, with character references and CDATA sections.
  var sheet = "", escaped = ""
  for token in html.tokenizer("<svg>{written}") {
    if token is :text(text) { sheet.add(text) }
  }

  escaped.add_html_escaped(css.rewrite(sheet, relink))
  escaped
}

// Returns none for an attribute that doesn't hold an address, such as an `alt` that quotes one.
table purpose_of(tag: Str, attribute: Str) -> Purpose? {
  "img" or "image" or "input" | "src" or "lowsrc"      => :picture
  "image" or "feimage"        | "href" or "xlink:href" => :picture
  "video"                     | "poster"               => :picture
  _                           | "background"           => :backdrop
  "embed" or "iframe"         | "src"                  => :embedded
  "object"                    | "data"                 => :embedded
  _                           | "src"                  => :link
  _                           | "href" or "xlink:href" => :link
  _                           | _                      => none
}
