// Finds and changes the references in a message's HTML.
import html
import html/editing
import ./reference { Purpose, Reference }

// Asks `relink` about each reference, in order. If it returns an address, that takes the old one's
// place. It has to be percent-encoded. Tags that don't change stay exactly as they were written.
pub fn rewrite(source: Str, relink: fn(Reference) -> Text?) -> Text {
  var tokens = html.tokenizer(source), page = ""
  var start = tokens.position
  while tokens.next() is some(token) {
    written = source[start..tokens.position]
    start = tokens.position
    match token {
      :start(tag) => {
        changed = rewrite_tag(tag, relink)
        if changed == tag { page.add(written) } else { page.add(editing.written(changed)) }
      }
      :end(_) | :text(_) | :comment(_) => page.add(written)
    }
  }

  page
}

fn rewrite_tag(take tag: html.Tag, relink: fn(Reference) -> Text?) -> html.Tag {
  for edit attribute in tag.attributes {
    purpose = purpose_of(tag.name, attribute.0) else continue
    if relink(Reference.new(attribute.1, purpose)) is some(address) { attribute.1 = address }
  }

  tag
}

// Returns none for an attribute that doesn't hold an address, such as an `alt` that quotes one.
table purpose_of(tag: Str, attribute: Str) -> Purpose? {
  "img" or "image" or "input" | "src" or "lowsrc"      => :picture
  "image" or "feimage"        | "href" or "xlink:href" => :picture
  "video"                     | "poster"               => :picture
  _                           | "background"           => :backdrop
  "embed" or "iframe"         | "src"                  => :embedded
  "object"                    | "data"                 => :embedded
  _                           | "src"                  => :link
  _                           | "href" or "xlink:href" => :link
  _                           | _                      => none
}
