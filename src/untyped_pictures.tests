import codec
import ./message { parse, part_names }
import ./nesting { Surroundings, surrounded }
import ./samples { binary_multipart, html, multipart, picture_starts, plain, uuencoded }

test "wherever a picture with no type stands, it's read as if it had one" (
  surroundings: Surroundings,
  choice: u8,
  is_plain: Bool,
) {
  starts = picture_starts().filter(start => not start.contains("<svg"))
  contents = starts[Int(choice) % starts.size] + [0, 255]
  rest =
    "Subject: Soup\nContent-ID: <a>\nContent-Transfer-Encoding: base64\n\n" + codec.base64(contents)

  // These fields are equally long, since a group is known by its offset.
  field = if is_plain { "Content-Type: text/plain" } else { "Comments: it has no type" }
  mail = parse(surrounded("{field}\n{rest}", surroundings))
  typed = parse(surrounded("Content-Type:  image/png\n{rest}", surroundings))

  expect mail.parts.count(part => part.kind == :image and part.contents == contents) == 1
  expect mail.parts.filter(part => part.kind == :image)
    == typed.parts.filter(part => part.kind == :image)
  expect mail.parts.size == typed.parts.size
  expect mail.bodies == typed.bodies and mail.subject == typed.subject and mail.damage == []
}

test "a picture with no type keeps its damage, and an ID in the message's charset" {
  mail = parse(binary_multipart("mixed", [
    concat(["Content-Type: text/html; charset=koi8-r\n\n"]),
    concat(["Content-ID: <", [0xd0], ">\nContent-Transfer-Encoding: base64\n\nR0lGODlhAAAAA"]),
  ]))

  expect mail.parts[0].label.id == "п".bytes
  expect mail.parts[0].damage == "{mime.DecodeError.damaged}"
}

test "a picture with no type needs no encoding, and isn't searched for uuencoded files" {
  picture = "GIF89a\u{0}\n" + uuencoded(0, 1, 0)
  kind = each("mixed", "digest")
  mail = parse(multipart(kind, [html("Soup"), "\n{picture}"]))
  expect mail.parts.map(part => part.contents) == [copy picture.bytes]
  expect mail.parts[0].wanted_name == "image.gif" and mail.bodies.size == 1

  // A digest says that such a part is a message, so its structure is still reported as broken.
  broken: List<Text> = ["{mime.RecoverableError.stray_line}"]
  expect mail.damage == if kind == "digest" { broken } else { [] }
}

test "plain text that's a drawing is a picture only where it isn't the message's text" {
  expect part_names(multipart("related", [html(""), plain("<svg/>")])) == ["image.svg"]
  expect part_names(multipart("mixed", [html(""), plain("<svg/>\u{0}")])) == []
}

test "wherever words stand, they aren't a picture" (surroundings: Surroundings, choice: u8) {
  texts: List<Text> = ["GIF89a is a format", "GIF87a", "RIFF andWEBP", "A zero: \u{0}"]
  words = texts[Int(choice) % texts.size]
  mail = parse(surrounded(plain(words), surroundings))
  expect not mail.parts.any(part => part.kind == :image and part.contents == words.bytes)
  if surroundings.is_empty() { expect mail.bodies[0].html.contains(words) }
}
