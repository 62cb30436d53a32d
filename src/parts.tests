import ./message { parse, part_names }
import ./samples { attached, file, picture_starts, png }

test "a part's ID comes from its Content-ID alone, however that's laid out" {
  field = each("Content-ID: <a@b>", "content-id:<a@b> ", "CONTENT-ID:\r\n\t<a@b> (logo)")
  expect parse("{field}\nContent-Type: image/png\n\nA").parts[0].label.id == "a@b".bytes

  other = each("Content-Location", "Message-ID", "X-Attachment-Id")
  expect parse("{other}: <a@b>\nContent-Type: image/png\n\nA").parts[0].label.id is none
}

test "an encoded file name is decoded" {
  expect part_names("Content-Type: image/png; name*=utf-8''cr%C3%A8me.png\n\nA") == ["crème.png"]
}

test "however a picture is labeled, it's found, and named so that a browser shows it" {
  contents = each(picture_starts())
  media_type = each("application/octet-stream", "image/png", "image/svg+xml", "image/*")
  picture = file(media_type, each("", "ATT00001", "a.exe", "a.png", "a.svg"), contents)
  found = parse(each(picture, attached(picture))).parts.filter(part => part.kind == :image)
  expect found.map(part => part.contents) == [contents]

  // A browser knows an SVG file only by its extension, and the others by their contents.
  extension = found[0].wanted_name.cut_last('.').1 else ""
  if contents.contains("<svg") {
    expect extension == "svg"
  } else {
    expect extension is "png" | "jpg" | "gif" | "webp"
  }
}

test "a file that isn't a picture keeps its name" {
  (media_type, contents) = each(
    ("text/plain", "GIF89a is a format"),
    ("application/octet-stream", "<html><svg/>"),
    ("application/octet-stream", "Use <svg/>"),
    ("application/octet-stream", "RIFF\u{1a}\u{0}\u{0}\u{0}WAVEfmt "),
  )

  [part] = parse(file(media_type, "a.txt", contents)).parts else panic("no part")
  expect part.wanted_name == "a.txt" and part.kind != :image
}

test "an empty image counts as damaged" {
  expect parse(png("a", "a.png", "")).parts[0].damage == "the image is empty"
}
