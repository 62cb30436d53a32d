import ./nesting { Multipart, Surrounding, Surroundings, Wrapping, surrounded }
import ./samples {
  attached, picture_starts, binary_multipart, file, html, multipart, plain, png, unclosed_multipart,
  uuencoded,
}

pub fn bodies(source: [u8]) -> List<Text> { parse(source).bodies.map(body => body.html) }

pub fn part_names(source: [u8]) -> List<Text> { parse(source).parts.map(part => part.wanted_name) }

test "the HTML version is chosen over the plain one" {
  expect bodies(multipart("alternative", [plain("Soup"), html("<b>Soup</b>")])) == ["<b>Soup</b>"]
}

test "plain text is escaped, and keeps its lines" {
  expect bodies(plain("1 < 2\n<img>"))
    == ["<div style=\"white-space: pre-wrap\">1 &lt; 2\n&lt;img&gt;</div>"]
}

test "a file with no header isn't mail" {
  expect parse(each("", "<html>Soup</html>")) fails NotMail {}
}

test "images are found even in a version that isn't shown" {
  source = multipart("alternative", [
    multipart("mixed", [plain("Soup"), png("a", "a.png", "A")]),
    multipart("related", [html("Soup"), png("b", "b.png", "B"), "Content-Type: image/gif\n\nC"]),
  ])

  expect part_names(source) == ["a.png", "b.png", "image.gif"]
}

test "a message may be only an image" {
  expect parse(png("a", "a.png", [0, 255, 13, 10])).parts.map(part => part.contents)
    == [[0, 255, 13, 10]]
}

test "an encoded file name is decoded" {
  expect part_names("Content-Type: image/png; name*=utf-8''cr%C3%A8me.png\n\nA") == ["crème.png"]
}

test "a part has its Content-ID, and shares a group only with the HTML that it's related to" {
  related = multipart("related", [multipart("alternative", [html("")]), png("a@b", "a.png", "A")])
  mail = parse(multipart("mixed", [related, related, "Content-Type: image/gif\n\nC"]))
  expect mail.parts.map(part => part.label.id.map(id => id.utf8_lossy())) == ["a@b", "a@b", none]
  expect mail.parts.map(part => part.label.groups)
    == [mail.bodies[0].groups, mail.bodies[1].groups, []]
  expect mail.bodies[0].groups != mail.bodies[1].groups
}

test "an empty image counts as damaged" {
  expect parse(png("a", "a.png", "")).parts[0].damage == "the image is empty"
}

test "an attached message is kept whole, and its images come after the message's own" {
  inner = multipart("related", [
    html("Cake"),
    png("a", "inner.png", "A"),
    file("application/pdf", "inner.pdf", "B"),
    attached(png("c", "deeper.png", "C")),
  ])

  wrapped = each(attached(inner), file("message/rfc822", "message.eml", inner))
  source = multipart("mixed", [html("Soup"), wrapped, png("a", "own.png", "D")])
  expect part_names(source) == ["message.eml", "own.png", "inner.png", "deeper.png"]
  expect parse(source).parts[0].contents == inner.bytes
  expect bodies(source) == ["Soup"]
}

test "messages that are nested too deeply to search are reported" {
  wrapper = each(
    attached(""),
    "Content-Type: message/rfc822\nContent-Transfer-Encoding: quoted-printable\n\n",
  )

  image = "Content-Type: image/gif\n\nA"
  expect part_names(wrapper.repeat(99) + image) == ["message.eml", "image.gif"]
  expect parse(wrapper.repeat(200) + image).damage == ["{mime.RecoverableError.too_deep}"]
}

test "an attached message's picture is found by its name, if its type says nothing" {
  inner = multipart("mixed", [
    file("application/octet-stream", "photo.png", "A"),
    file("application/octet-stream", "notes.bin", "B"),
  ])

  expect part_names(attached(inner)) == ["message.eml", "photo.png"]
}

test "an attached message's picture is found by its contents, if it has no name either" {
  inner = multipart("related", [html(""), "Content-Type: application/octet-stream\n\nGIF89a"])
  expect part_names(attached(inner)) == ["message.eml", "image.gif"]
}

test "an attached message's picture isn't related to the note's HTML" {
  mail = parse(multipart("related", [html(""), attached(png("a", "a.png", "A"))]))
  expect mail.parts[1].label == cid.Label { id: copy "a".bytes, groups: [] }
}

test "the note's own text is a part only if it has a file name" {
  expect part_names("Content-ID: <a>\n" + html("Soup")) == []
  named = "Content-ID: <a>\nContent-Type: text/html; name=soup.html\n\nSoup"
  expect bodies(named) == ["Soup"] and part_names(named) == ["soup.html"]
}

test "damage in an attached message is reported, and its images are still found" {
  cut_short = unclosed_multipart("mixed", [png("a", "a.png", "A")])
  mail = parse(file("message/rfc822", "message.eml", cut_short))
  expect mail.parts.map(part => part.wanted_name) == ["message.eml", "a.png"]
  expect mail.damage == ["in an attached message: {mime.RecoverableError.missing_final_boundary}"]
}

test "a part's ID comes from its Content-ID alone, however that's laid out" {
  field = each("Content-ID: <a@b>", "content-id:<a@b> ", "CONTENT-ID:\r\n\t<a@b> (logo)")
  expect parse("{field}\nContent-Type: image/png\n\nA").parts[0].label.id == "a@b".bytes

  other = each("Content-Location", "Message-ID", "X-Attachment-Id")
  expect parse("{other}: <a@b>\nContent-Type: image/png\n\nA").parts[0].label.id is none
}

table Leaf     | header: Str                                   | is_image: Bool {
  inline_image | "Content-Type: image/png"                     | true
  rare_image   | "Content-Type: IMAGE/X-Unknown; name=a.txt"   | true
  by_type_name | "Content-Type: application/octet-stream; name=photo.png" | true
  by_file_name | "Content-Type: text/plain\nContent-Disposition: inline; filename=A.JPG" | true
  document     | "Content-Type: application/pdf; name=png.pdf" | false
}

// These build a message from the inside out. `join` and `attach` take the last few parts so far.
type Step = add(Leaf) | add_text | join(Multipart, Few) | attach(Wrapping, Few)
type Few = Int where 1 <= it <= 3
type Steps = List<Step> where it.size <= 24

// A part as it's sent, with the numbers of the images that are in it at any depth.
data Built { source: Text, images: List<Int> = [] }

fn Built.of_all(subtype: Str, parts: [Built], boundary: Str) -> Built {
  Built {
    source: multipart(subtype, parts.map(part => part.source), boundary),
    images: parts.flat_map(part => part.images),
  }
}

fn build(steps: [Step]) -> Built {
  var parts: List<Built> = [Built { source: html("Soup") }]
  for at, step in steps {
    parts.push(match step {
      :add(leaf) => Built {
        source: "Content-ID: <{at}>\n{leaf.header}\n\npart {at}",
        images: if leaf.is_image { [at] } else { [] },
      }
      :add_text => Built { source: html("Cake") }
      :join(kind, count) =>
        Built.of_all(kind.subtype, parts.split_off(max(parts.size - count, 0)), "b{at}x")
      :attach(wrapping, count) => {
        inner = Built.of_all("mixed", parts.split_off(max(parts.size - count, 0)), "b{at}x")
        Built { source: wrapping.around(inner.source), images: inner.images }
      }
    })
  }

  Built.of_all("mixed", parts, "top")
}

test "however parts are nested, each image is found once, with its own ID" (steps: Steps) {
  built = build(steps)
  mail = parse(built.source)
  found = mail.parts.filter(part => part.is_image).map(part => {
    "{(part.label.id else []).utf8_lossy()}: {part.contents.utf8_lossy()}"
  })

  expect found.sorted() == built.images.map(at => "{at}: part {at}").sorted()
  expect mail.damage == []
}

test "however a picture is labeled, it's found, and named so that a browser shows it" {
  contents = each(picture_starts())
  media_type = each("application/octet-stream", "image/png", "image/svg+xml", "image/*")
  picture = file(media_type, each("", "ATT00001", "a.exe", "a.png", "a.svg"), contents)
  found = parse(each(picture, attached(picture))).parts.filter(part => part.is_image)
  expect found.map(part => part.contents) == [contents]

  // A browser knows an SVG file only by its extension, and the others by their contents.
  extension = found[0].wanted_name.cut_last('.').1 else ""
  if contents.contains("<svg") {
    expect extension == "svg"
  } else {
    expect extension is "png" | "jpg" | "gif" | "webp"
  }
}

test "a file that isn't a picture keeps its name" {
  (media_type, contents) = each(
    ("text/plain", "GIF89a is a format"),
    ("application/octet-stream", "<html><svg/>"),
    ("application/octet-stream", "Use <svg/>"),
    ("application/octet-stream", "RIFF\u{1a}\u{0}\u{0}\u{0}WAVEfmt "),
  )

  [part] = parse(file(media_type, "a.txt", contents)).parts else panic("no part")
  expect part.wanted_name == "a.txt" and not part.is_image
}

// These leave a part in the message itself, and add no HTML.
type BesideNoHtml = Surrounding where it is :beside(_, sibling, _) and sibling != :html
type WithoutHtml = List<BesideNoHtml> where it.size <= 4

test "wherever a message's only HTML is, it's the note's text" (
  surroundings: WithoutHtml,
  is_detached: Bool,
) {
  part = (if is_detached { "Content-Disposition: attachment\n" } else { "" }) + html("<b>Soup")
  mail = parse(surrounded(part, surroundings))
  expect mail.bodies.count(body => body.html == "<b>Soup") == 1
  expect not mail.parts.any(saved => saved.contents == "<b>Soup".bytes)
}

test "HTML stays an attachment if it has a file name, or if the message has its own" {
  named = multipart("mixed", [plain("Soup"), file("text/html", "cake.html", "Cake")])
  expect bodies(named).size == 1 and part_names(named) == ["cake.html"]

  framed = multipart("related", [html("Soup"), html("Cake")])
  expect bodies(framed) == ["Soup"] and part_names(framed) == ["attachment"]
}
