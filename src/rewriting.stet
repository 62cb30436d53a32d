// Rewrites one body of a message's HTML, so that it displays from the note's folder.
import html
import html/editing
import html/scan
import ./css
import ./raw_text
import ./reference { Purpose, Reference, Target }
import ./self_closing
import ./srcset
import ./stray_tags

// Asks `relink` about each reference, in order. If it returns a file, the reference is pointed at
// that. Most tags that don't change stay as they were written, apart from stray tags inside them.
pub fn rewrite(source: Str, relink: fn(Reference) -> Target?) -> Text {
  spans = editing.spans_of(source)
  if not spans.any(span => span.token is :start(tag) and self_closing.needs_end_tag(tag)) {
    return rewrite_spans(source, spans, relink)
  }

  ended = self_closing.with_end_tags(source)
  rewrite_spans(ended, editing.spans_of(ended), relink)
}

fn rewrite_spans(source: Str, spans: [editing.Span], relink: fn(Reference) -> Target?) -> Text {
  var page = "", style: html.Tag? = none  // the start tag of the style element that's open
  var sheet = ""                          // what has been read of that element
  var parent = ""                         // the HTML element that the span before this one started
  for span in spans {
    written = source[span.lo..span.hi]
    if style is some(tag) and span.token is :start(_) | :end(_) {
      page.add(rewrite_sheet(replace(edit sheet, ""), tag.foreign, relink))
      style = none

      // In SVG, a sheet would go on after this tag, with references that nothing has checked.
      if span.token != :end("style") { page.add("</style>") }
    }

    match span.token {
      // Nothing can end this element, so it would swallow the sections that follow.
      :start(tag) if tag.name == "plaintext" and not tag.foreign =>
        return page + preformatted(source[span.hi..])
      :start(tag) => {
        changed = rewrite_tag(tag, relink)

        // As it was written, a <link> could keep a second address in a repeated attribute.
        is_kept = changed == tag and tag.name != "link"
        rewritten = if is_kept { written } else { editing.written(changed) }
        page.add(stray_tags.escape_in_tag(rewritten))
        if tag.name == "style" and not (tag.foreign and tag.is_self_closing) { style = tag }
      }
      :text(_) if style is not none => sheet.add(written)
      :comment(_) if not sheet.is_empty() => sheet.add(written)  // In SVG, it can split an address.
      :text(_) => page.add(rewrite_text(written, parent))
      :end(_) | :comment(_) => page.add(stray_tags.escape_in_html(written))
    }

    parent = if span.token is :start(tag) and not tag.foreign { tag.name } else { "" }
  }

  if style is some(tag) { page.add(rewrite_sheet(sheet, tag.foreign, relink)) }
  page
}

// Returns text that shows as `written` does, and has no stray tags.
fn rewrite_text(written: Str, parent: Str) -> Text {
  if not stray_tags.has_any(written) { return written }

  match raw_text.contents_of(parent) {
    some(:escapable_text) => stray_tags.escape_in_html(written)
    some(:hidden_text) => ""
    some(:literal_text) => "</{parent}>{preformatted(written)}<{parent}>"
    some(:endless_text | :style_sheet) => panic("rewrite_spans handles these itself")

    // In markup, only a CDATA section can have one.
    some(:markup_or_text) | none => escaped(read_svg_text(written))
  }
}

fn preformatted(text: Str) -> Text { "<pre>{escaped(scan.normalize_text(text))}</pre>" }

fn escaped(text: Str) -> Text {
  var written = ""
  written.add_html_escaped(text)
  written
}

fn rewrite_tag(take tag: html.Tag, relink: fn(Reference) -> Target?) -> html.Tag {
  // Removing a whole tag could join the text on its two sides into a tag that nothing has checked.
  name = copy tag.name
  tag.attributes.retain(attribute => not is_removed(name, attribute.0))

  is_icon = tag.name == "link" and (tag.get("rel") else "").lower_ascii().contains("icon")
  has_fallback = tag.name == "source" or tag.get("src") is not none
  for edit attribute in tag.attributes {
    // SVG has attributes for CSS properties, and these two take images.
    if attribute.0 is "style" | "mask" | "cursor" {
      attribute.1 = rewrite_css(attribute.1, relink)
    } else if attribute.0 == "srcset" {
      attribute.1 = srcset.rewrite(attribute.1, has_fallback, relink)
    } else if purpose_of(tag.name, attribute.0) is some(usual) {
      purpose = if is_icon { :backdrop } else { usual }
      found = Reference.new(attribute.1, purpose)

      // A filter can draw an element of the page itself.
      if name == "feimage" and found.address.starts_with("#") { continue }
      if relink(found) is some(file) { attribute.1 = file.address() }
    }
  }

  // A browser may contact a <link>'s server with no click, and in spite of the policy.
  if name == "link" {
    tag.attributes.retain(((attribute, value)) => {
      purpose_of(name, attribute) is none or Reference.new(value, :link).stays_in_folder()
    })
  }

  tag.attributes.retain(((attribute, value)) => not may_draw_outside_file(name, attribute, value))
  tag
}

// Whether this is one of SVG's other ways to draw a file, and may name one outside the folder.
fn may_draw_outside_file(tag: Str, attribute: Str, value: Str) -> Bool {
  match attribute {
    "href" | "xlink:href" => tag == "use" and Reference.new(value, :link).may_name_outside_file()
    "fill" | "stroke" | "filter" | "clip-path" | "marker-start" | "marker-mid" | "marker-end" =>
      css.confine(value) != value

    // An animation can give these values to an address, or to a CSS property.
    "from" | "to" | "by" | "values" if tag is "set" | "animate" => css.confine(value) != value
      or value.split(';').any(step => Reference.new(step, :link).may_name_outside_file())
    else => false
  }
}

fn rewrite_sheet(written: Str, is_in_svg: Bool, relink: fn(Reference) -> Target?) -> Text {
  if is_in_svg { return escaped(rewrite_css(read_svg_text(written), relink)) }
  stray_tags.escape_in_css(rewrite_css(scan.normalize_text(written), relink))
}

fn rewrite_css(source: Str, relink: fn(Reference) -> Target?) -> Text {
  css.confine(css.rewrite(source, relink))
}

// In SVG, even a style sheet is ordinary text, with character references and CDATA sections.
fn read_svg_text(written: Str) -> Text {
  var text = ""
  for token in html.tokenizer("<svg>{written}") {
    if token is :text(piece) { text.add(piece) }
  }

  text
}

// The attributes that would keep a note from displaying as it was saved, or reach outside it.
table is_removed(tag: Str, attribute: Str) -> Bool {
  "base"   | "href"                    => true  // Files wouldn't be looked for beside the note.
  "meta"   | "charset" or "http-equiv" => true  // The note is UTF-8, and mustn't redirect.
  "iframe" | "srcdoc"                  => true  // This is a page of its own, with its own references.
  "link"   | "imagesrcset"             => true  // These pictures would be fetched, but not shown.
  _        | _                         => false
}

// Returns none for an attribute that doesn't hold an address, such as an `alt` that quotes one.
table purpose_of(tag: Str, attribute: Str) -> Purpose? {
  "img" or "image" or "input" | "src" or "lowsrc"      => :picture
  "image" or "feimage"        | "href" or "xlink:href" => :picture
  "video"                     | "poster"               => :picture
  _                           | "background"           => :backdrop
  "embed" or "iframe"         | "src"                  => :embedded
  "object"                    | "data"                 => :embedded
  _                           | "src"                  => :link
  _                           | "href" or "xlink:href" => :link
  _                           | _                      => none
}
