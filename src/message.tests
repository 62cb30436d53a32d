import ./samples { file, html, multipart, plain, png }

fn bodies(source: [u8]) -> List<Text> { parse(source).bodies.map(body => body.html) }

fn part_names(source: [u8]) -> List<Text> { parse(source).parts.map(part => part.wanted_name) }

test "the HTML version is chosen over the plain one" {
  expect bodies(multipart("alternative", [plain("Soup"), html("<b>Soup</b>")])) == ["<b>Soup</b>"]
}

test "plain text is escaped, and keeps its lines" {
  expect bodies(plain("1 < 2\n<img>"))
    == ["<div style=\"white-space: pre-wrap\">1 &lt; 2\n&lt;img&gt;</div>"]
}

test "the transfer encoding and the charset are decoded" {
  header =
    "Content-Type: text/html; charset=iso-8859-1\r\nContent-Transfer-Encoding: quoted-printable"
  expect bodies("{header}\r\n\r\n<p id=3Da>Cr=E8=\r\nme") == ["<p id=a>Crème"]
}

test "a file with no header isn't mail" {
  expect parse(each("", "<html>Soup</html>")) fails NotMail {}
}

test "images are found even in a version that isn't shown" {
  source = multipart("alternative", [
    multipart("mixed", [plain("Soup"), png("a", "a.png", "A")]),
    multipart("related", [html("Soup"), png("b", "b.png", "B"), "Content-Type: image/gif\n\nC"]),
  ])

  expect part_names(source) == ["a.png", "b.png", "image.gif"]
}

test "a message may be only an image" {
  expect parse(png("a", "a.png", [0, 255, 13, 10])).parts.map(part => part.contents)
    == [[0, 255, 13, 10]]
}

test "an encoded file name is decoded" {
  expect part_names("Content-Type: image/png; name*=utf-8''cr%C3%A8me.png\n\nA") == ["crème.png"]
}

test "a part has its Content-ID, and shares a group only with the HTML that it's related to" {
  related = multipart("related", [multipart("alternative", [html("")]), png("a@b", "a.png", "A")])
  mail = parse(multipart("mixed", [related, related, "Content-Type: image/gif\n\nC"]))
  expect mail.parts.map(part => part.label.id.map(id => id.utf8_lossy())) == ["a@b", "a@b", none]
  expect mail.parts.map(part => part.label.group)
    == [mail.bodies[0].group, mail.bodies[1].group, none]
  expect mail.bodies[0].group != mail.bodies[1].group
}

test "text counts as damaged only if some of it is lost" {
  guessed = parse(concat(["Content-Type: text/html\n\nCr", [0xe8], "me"]))
  expect guessed.bodies[0].html == "Crème" and guessed.damage == []
  expect parse(concat([html("Cr"), [0xe8], "me"])).damage.size == 1
  expect parse("Content-Transfer-Encoding: rot13\n\nFbhc").damage
    == ["the text: a part's Content-Transfer-Encoding isn't known"]
}

test "an empty image counts as damaged" {
  expect parse(png("a", "a.png", "")).parts[0].damage == "the image is empty"
}

fn attached(source: Str) -> Text { "Content-Type: message/rfc822\n\n{source}" }

test "an attached message is kept whole, and its images come after the message's own" {
  inner = multipart("related", [
    html("Cake"),
    png("a", "inner.png", "A"),
    file("application/pdf", "inner.pdf", "B"),
    attached(png("c", "deeper.png", "C")),
  ])

  wrapped = each(attached(inner), file("message/rfc822", "message.eml", inner))
  source = multipart("mixed", [html("Soup"), wrapped, png("a", "own.png", "D")])
  expect part_names(source) == ["message.eml", "own.png", "inner.png", "deeper.png"]
  expect parse(source).parts[0].contents == inner.bytes
  expect bodies(source) == ["Soup"]
}

test "messages that are nested too deeply to search are reported" {
  wrapper = each(
    "Content-Type: message/rfc822\n\n",
    "Content-Type: message/rfc822\nContent-Transfer-Encoding: quoted-printable\n\n",
  )

  image = "Content-Type: image/gif\n\nA"
  expect part_names(wrapper.repeat(99) + image) == ["message.eml", "image.gif"]
  expect parse(wrapper.repeat(200) + image).damage == ["{mime.RecoverableError.too_deep}"]
}
