// Tests which part a reference gets, when several have its ID or it isn't a picture.
import ./message
import ./note { body_of, export, from_message, image_markup }
import ./samples { attached, file, html, multipart, png }

// Parts with the same ID

test "bodies that use the same ID each show their own picture" {
  source = multipart("mixed", ["a.png", "b.png"].map(name => {
    multipart("related", [html("<img src=cid:x>"), png("x", name, name)])
  }))

  expect body_of(from_message(message.parse(source)))
    == "<img src=\"a.png\">\n<hr>\n<img src=\"b.png\">"
}

test "an attached message's picture doesn't displace the message's own" {
  source = multipart("mixed", [
    html("<img src=cid:x>"),
    attached(png("x", "attached.png", "A")),
    multipart("related", [html(""), png("x", "own.png", "B")]),
  ])

  expect body_of(from_message(message.parse(source))).starts_with(`<img src="own.png">`)
}

test "HTML in a nested multipart/related shows the picture of the one around it" {
  leek = multipart("related", [html(`Leek <img src="cid:1">`), png("1", "leek.png", "L")])
  inner = multipart("related", [html(`Beet <img src="cid:1">`)], boundary: "inner")
  beet = multipart("related", [inner, png("1", "beet.png", "B")])
  exported = from_message(message.parse(multipart("mixed", [leek, beet])))
  expect body_of(exported) == "Leek <img src=\"leek.png\">\n<hr>\nBeet <img src=\"beet.png\">"
  expect exported.report == "Saved note.html with 2 inline images.\n"
}

// A message's structure. Every text refers to one ID, which every picture has.
type Shape = text | picture | related(List<Shape>) | mixed(List<Shape>)

// A shape with its parts numbered. `own` has the pictures that are in no multipart/related below
// it, and `nested` has the rest, with each multipart/related's own before those nested in it.
data Tree {
  source: Text,
  own: List<Int> = [],
  nested: List<Int> = [],
  texts: List<(Int, Int?)> = [],  // each with the picture that it shows, if that's been found
}

fn grow(shape: Shape, edit count: Int) -> Tree {
  count += 1
  number = count
  match shape {
    :text => Tree { source: html("Dish {number}<img src=cid:a>"), texts: [(number, none)] }
    :picture => Tree { source: png("a", "{number}.png", "A"), own: [number] }
    :mixed(shapes) => grow_all("mixed", shapes, edit count)
    :related(shapes) => {
      tree = grow_all("related", shapes, edit count)
      pictures = tree.own + tree.nested
      texts = tree.texts.map(((text, shown)) => (text, shown else pictures.first()))
      Tree { source: tree.source, nested: pictures, texts }
    }
  }
}

fn grow_all(kind: Str, shapes: [Shape], edit count: Int) -> Tree {
  boundary = "b{count}x"
  trees = shapes.map(shape => grow(shape, edit count))
  Tree {
    source: multipart(kind, trees.map(tree => tree.source), boundary),
    own: trees.flat_map(tree => tree.own),
    nested: trees.flat_map(tree => tree.nested),
    texts: trees.flat_map(tree => tree.texts),
  }
}

type Sibling = picture | bundle | other_body | deep_bundle | picture_after_bundle
type Siblings = List<Sibling> where it.size <= 3

fn Sibling.shape(self) -> Shape {
  match self {
    :picture => :picture
    :bundle => :related([:picture])
    :other_body => :related([:text, :picture])
    :deep_bundle => :related([:mixed([:related([:picture])])])
    :picture_after_bundle => :related([:related([:text, :picture]), :picture])
  }
}

// Each puts what's been built so far in a multipart: first if it's related, or else between others.
type Layer = related(Siblings) | mixed(Siblings, Siblings)
type Layers = List<Layer> where it.size <= 5

test "however parts are nested, a text shows the nearest picture with its ID" (layers: Layers) {
  var shape = Shape.text
  for layer in layers {
    shape = match layer {
      :related(after) => :related([shape] + after.map(sibling => sibling.shape()))
      :mixed(before, after) => :mixed(
        before.map(sibling => sibling.shape()) + [shape] + after.map(sibling => sibling.shape())
      )
    }
  }

  var count = 0
  tree = grow(shape, edit count)
  page = from_message(message.parse(tree.source)).page
  for (text, nearest) in tree.texts {
    // A text that isn't first in its multipart/related is an attachment.
    (_, some(rest)) = page.cut_text("Dish {text}<") else continue
    shown = nearest else (tree.own + tree.nested).min()
    expect rest.starts_with("img src=\"{shown.map(at => "{at}.png") else "missing-1.svg"}\">")
  }
}

// Parts that aren't pictures

// Returns one of the parts that are never images, however they're labeled. Its ID is "a".
fn each_non_picture() -> (Text, Text) {
  (media_type, contents) = each<(Text, Text)>(
    ("application/pdf", "%PDF-1.4"),
    ("image/png", "\r\n\t %pdf"),
    ("image/jpeg", "<HTML>404"),
    ("image/svg+xml", "<!DocType Html><svg/>"),
    ("application/octet-stream", "\n<html lang=en>"),
    ("Text/X-Moz-Deleted", "You deleted an attachment."),
    ("text/x-moz-deleted", "GIF89a\u{0}"),
  )

  ("Content-ID: <a>\n" + file(media_type, each("", "a.png"), contents), contents)
}

test "however an image is asked for, it never gets a part that isn't a picture, or its namesake" {
  (part, contents) = each_non_picture()
  for markup in image_markup {
    exported = export([html(markup.replace("ADDRESS", "cid:a")), part, png("a", "later.png", "A")])
    saved = exported.links.folder.files[0]
    expect saved.contents == contents.bytes

    written = exported.page.cut_text("<h2>Attachments").0
    is_frame = markup.cut(' ').0 is "<embed" | "<iframe" | "<object"
    expect written.contains(saved.name) == is_frame
    expect written.contains("missing-1.svg") == not is_frame

    placeholders =
      "\nReferences to parts that aren't pictures:\n  missing-1.svg stands for \"cid:a\"\n"
    expect exported.report
      == "Saved note.html with 0 inline images.\n"
        + (if is_frame { "" } else { placeholders })
        + "\nImages that nothing refers to, kept as attachments:\n  later.png\n"
        + "\nOther attachments:\n  {saved.name}\n"
  }
}

test "nor does it get such a part of an attached message, or a namesake that follows it" {
  parts: List<Text> = [each_non_picture().0, png("a", "later.png", "A")]
  messages = each(parts, [multipart("mixed", parts)])
  exported = export([html("<img src=cid:a>")] + messages.map(source => attached(source)))
  expect body_of(exported).starts_with(`<img src="missing-1.svg">`)
  expect exported.report.contains(`missing-1.svg stands for "cid:a"`)
  expect exported.links.parts.filter_map(part => if part.kind == :image { part.name } else { none })
    == ["later.png"]
}

test "a part that only mentions such things, or that's unknown, is still given to a picture" {
  (media_type, contents) = each(
    ("image/png", "A %PDF <html>"),
    ("image/svg+xml", "<!doctype svg><svg><html/></svg>"),
    ("application/octet-stream", "BM"),
  )

  exported =
    export([html("<img src=cid:a>"), "Content-ID: <a>\n" + file(media_type, "a", contents)])
  expect exported.links.placeholders == [] and exported.links.parts[0].usage == :shown
}
