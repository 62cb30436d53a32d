import codec
import ./message { bodies, parse }
import ./samples { binary_multipart, html }

test "the transfer encoding and the charset are decoded" {
  header =
    "Content-Type: text/html; charset=iso-8859-1\r\nContent-Transfer-Encoding: quoted-printable"
  expect bodies("{header}\r\n\r\n<p id=3Da>Cr=E8=\r\nme") == ["<p id=a>Crème"]
}

test "text counts as damaged only if some of it is lost" {
  guessed = parse(concat(["Content-Type: text/html\n\nCr", [0xe8], "me"]))
  expect guessed.bodies[0].html == "Crème" and guessed.damage == []
  expect parse(concat([html("Cr"), [0xe8], "me"])).damage.size == 1
  expect parse("Content-Transfer-Encoding: rot13\n\nFbhc").damage
    == ["the text: a part's Content-Transfer-Encoding isn't known"]
}

test "Japanese HTML is read by the charset that it names itself" {
  source = "Content-Type: text/html\n\n<meta charset=iso-2022-jp>\u{1b}$BF|\u{1b}(B"
  expect bodies(source) == ["<meta charset=iso-2022-jp>日"]
}

test "HTML's own charset decides, whenever the header names none that could be right" {
  label =
    each("", "; charset=us-ascii", "; charset=US-ASCII", "; charset=unknown-8bit", "; charset=x")
  (charset, bytes, text) = each(
    ("koi8-r", concat([[0xd0, 0xd2]]), "пр"),
    ("shift_jis", concat([[0x93, 0xfa]]), "日"),
    ("utf-8", concat(["é"]), "é"),
    ("iso-2022-jp", concat(["\u{1b}$BF|\u{1b}(B"]), "日"),
  )

  mail = parse(concat(["Content-Type: text/html{label}\n\n<meta charset={charset}>", bytes]))
  expect mail.bodies[0].html == "<meta charset={charset}>{text}" and mail.damage == []
}

// What a header may say of a text's character set. Only a name that isn't known has `unknown`.
table Charset | parameter: Str           | unknown: Str? {
  missing     | ""                       | none
  empty       | `; charset=""`           | none
  ascii       | "; charset=us-ascii"     | none
  other_ascii | "; charset=ASCII"        | none
  russian     | "; charset=koi8-r"       | none
  mail_only   | "; charset=utf-7"        | none
  made_up     | "; charset=X-Cyr"        | "X-Cyr"
  quoted      | `; CHARSET="my own"`     | "my own"
  misquoted   | "; charset='koi8-r'"     | "'koi8-r'"
  left_out    | "; charset=hz-gb-2312"   | "hz-gb-2312"
  unsure      | "; charset=Unknown-8bit" | "Unknown-8bit"
  also_unsure | "; charset=x-unknown"    | "x-unknown"
}

// How a text may begin, and whether that's a <meta> that tells a browser how to read HTML.
table Prelude | text: Str                                 | is_known_meta: Bool {
  nothing     | ""                                        | false
  meta        | "<meta charset=koi8-r>"                   | true
  old_meta    | `<meta http-equiv=content-type content="text/html; charset=cp1251">` | true
  made_up     | "<meta charset=x-cyr>"                    | false
  comment     | "<!-- <meta charset=koi8-r> -->"          | false
  too_late    | "<body><p>Soup<meta charset=koi8-r>"      | false
  declaration | `<?xml version="1.0" encoding="koi8-r"?>` | false
  order_mark  | "\u{feff}"                                | false
}

test "an unknown character set is reported just when nothing else says how to read the text" {
  (named, prelude, subtype) = (each(Charset.all), each(Prelude.all), each("html", "plain"))
  is_utf8 = each(true, false)
  text = concat([prelude.text, if is_utf8 { "пр".bytes } else { [0xd0, 0xd2] }])
  header = "Content-Type: text/{subtype}{named.parameter}\nContent-Transfer-Encoding: base64"
  damage = parse("{header}\n\n{codec.base64(text)}").damage

  has_meta = subtype == "html" and prelude.is_known_meta
  if named.unknown is some(name) and not has_meta and not is_utf8 {
    expect damage == ["the text: its character set, \"{name}\", isn't known"]
  } else if named.unknown is not none {
    expect damage == []
  } else {
    expect not damage.any(problem => problem.contains("isn't known"))
  }
}

test "an unknown character set is reported for UTF-16 too, unless a <meta> names that" {
  (name, markup) = (each("x-cyr", "unknown-8bit"), each("<p>", "<meta charset=utf-16>"))
  text = concat([[0xff, 0xfe], markup.bytes.flat_map(byte => [byte, 0])])
  mail = parse(concat(["Content-Type: text/html; charset={name}\n\n", text]))
  expect mail.bodies[0].html == markup
  expect mail.damage.size == if markup == "<p>" { 1 } else { 0 }
}

test "an unknown character set is reported beside other damage, in any body" {
  (encoding, body, problem) = each(
    ("base64", concat(["8NLJ1"]), mime.DecodeError.damaged),
    ("rot13", concat([[0xf0]]), mime.DecodeError.unknown_encoding),
  )

  header = "Content-Type: text/html; charset=x-cyr\nContent-Transfer-Encoding: {encoding}"
  mail = parse(binary_multipart("mixed", [
    concat([html("<meta charset=utf-8>")]),
    concat(["{header}\n\n", body]),
  ]))

  expect mail.damage == ["the text: {problem}", `the text: its character set, "x-cyr", isn't known`]
}
