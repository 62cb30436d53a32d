import ./message { bodies, parse }
import ./plain_text
import ./samples { html, multipart, png, unclosed_multipart }
import ./mime_tree

test "what follows the outermost closing boundary is the last text, unless it's blank" {
  inner = multipart("mixed", [html("Soup")]) + "left out"
  source = each(
    multipart("mixed", [html("Soup"), png("a", "a.png", "A")]),
    multipart("mixed", [inner]),
    multipart("mixed", [inner, png("a", "a.png", "A")]).replace("\n", "\r\n"),
    multipart("related", [unclosed_multipart("mixed", [html("Soup")]).trim_end()]),
  )

  expect bodies(source + each("", " \t\r\n\n")) == ["Soup"]
  expect bodies(concat([source, "<b>Cr", each([0xe8], "è".bytes), "me"]))
    == ["Soup", plain_text.as_html("<b>Crème")]
}

test "it comes after HTML that was attached, and isn't read as parts or as uuencoded files" {
  rest = "--mixed\n{png("a", "a.png", "A")}\nbegin 644 a\n#04)#\nend\n--mixed--\n"
  mail = parse(multipart("mixed", ["Content-Disposition: attachment\n" + html("Soup")]) + rest)
  expect mail.bodies.map(body => body.html) == ["Soup", plain_text.as_html(rest)]
  expect mail.parts == [] and mail.damage == ["{mime.RecoverableError.early_final_boundary}"]
}

test "a message that's cut short has nothing after its last part" {
  source = multipart("mixed", [html("Soup\nTea"), html("Cake")])
  for size in "Content-Type: multipart/mixed; boundary=mixed\n\n--mixed\n".size..source.size {
    (root, _) = mime.parse(source[..size], mime_tree.limits)
    expect parse(source[..size]).bodies.size == root.body_parts("text/html").size
  }
}
