import ./message { bodies, parse, part_names }
import ./samples { attached, file, html, multipart, png, unclosed_multipart }
import ./cid

test "an attached message is kept whole, and its images come after the message's own" {
  inner = multipart("related", [
    html("Cake"),
    png("a", "inner.png", "A"),
    file("application/pdf", "inner.pdf", "B"),
    attached(png("c", "deeper.png", "C")),
  ])

  wrapped = each(attached(inner), file("message/rfc822", "message.eml", inner))
  source = multipart("mixed", [html("Soup"), wrapped, png("a", "own.png", "D")])
  expect part_names(source) == ["message.eml", "own.png", "inner.png", "deeper.png"]
  expect parse(source).parts[0].contents == inner.bytes
  expect bodies(source) == ["Soup"]
}

test "an attached message's picture is found by its name, if its type says nothing" {
  inner = multipart("mixed", [
    file("application/octet-stream", "photo.png", "A"),
    file("application/octet-stream", "notes.bin", "B"),
  ])

  expect part_names(attached(inner)) == ["message.eml", "photo.png"]
}

test "an attached message's picture is found by its contents, if it has no name either" {
  inner = multipart("related", [html(""), "Content-Type: application/octet-stream\n\nGIF89a"])
  expect part_names(attached(inner)) == ["message.eml", "image.gif"]
}

test "an attached message's picture isn't related to the note's HTML" {
  mail = parse(multipart("related", [html(""), attached(png("a", "a.png", "A"))]))
  expect mail.parts[1].label == cid.Label { id: copy "a".bytes, groups: [] }
}

test "damage in an attached message is reported, and its images are still found" {
  cut_short = unclosed_multipart("mixed", [png("a", "a.png", "A")])
  mail = parse(file("message/rfc822", "message.eml", cut_short))
  expect mail.parts.map(part => part.wanted_name) == ["message.eml", "a.png"]
  expect mail.damage == ["in an attached message: {mime.RecoverableError.missing_final_boundary}"]
}

test "messages that are nested too deeply to search are reported" {
  wrapper = each(
    attached(""),
    "Content-Type: message/rfc822\nContent-Transfer-Encoding: quoted-printable\n\n",
  )

  image = "Content-Type: image/gif\n\nA"
  expect part_names(wrapper.repeat(99) + image) == ["message.eml", "image.gif"]
  expect parse(wrapper.repeat(200) + image).damage == ["{mime.RecoverableError.too_deep}"]
}
