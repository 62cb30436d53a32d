fn reserve_all(wanted: [Text]) -> List<Text> {
  var names = Names.new()
  wanted.map(name => names.reserve(name))
}

fn reserve_one(wanted: Str) -> Text { reserve_all([wanted])[0] }

test "an ordinary name is kept" {
  name = each("logo.png", "Crème brûlée (2).JPG", "README", "a.tar.gz", "写真.png")
  expect reserve_one(name) == name
}

test "a name can't leave the folder, hide or mislead" {
  expect reserve_one("../../etc/passwd") == "_.._etc_passwd"
  expect reserve_one(`C:\a/b.png`) == "C__a_b.png"
  expect reserve_one(". .hidden.png") == "hidden.png"
  expect reserve_one(".htaccess") == "unnamed.htaccess"
  expect reserve_one(each("", ".", "..", " ")) == "unnamed"
  expect reserve_one("a\u{0}\n\u{7f}\u{85}.png") == "a____.png"
  expect reserve_one("photo\u{202e}gnp.exe") == "photo_gnp.exe"
  expect reserve_one("Nul.png") == "_Nul.png"
  expect reserve_one("com1.a.png") == "_com1.a.png"
}

test "a long name keeps its extension" {
  expect reserve_one("é".repeat(500) + ".png") == "é".repeat(60) + ".png"
  expect reserve_one("a." + "b".repeat(500)).size == 120
}

test "namesakes are numbered" {
  expect reserve_all(["a.png", "a-2.png", "a.png", "A.PNG", "a-3.png"])
    == ["a.png", "a-2.png", "a-3.png", "A-4.PNG", "a-3-2.png"]
  expect reserve_all(["é", "e\u{301}", "a/b", "a:b"]) == ["é", "e\u{301}-2", "a_b", "a_b-2"]
}

table Piece | text: Str {
  letter    | "a"
  capital   | "A"
  dot       | "."
  slash     | "/"
  space     | " "
  line_feed | "\n"
  next_line | "\u{85}"
  number    | "-2"
  long      | "ééééééééééééééééééééééééééééééééééééééééééééééééééééééééééééééééééééééé"
}

test "names are safe, short enough and distinct" (made: List<List<Piece>>, others: List<Text>) {
  names = reserve_all(made.map(pieces => pieces.map(piece => piece.text).join("")) + others)
  for name in names {
    expect 0 < name.size <= 255
    expect not name.has('/') and not name.has_controls() and not name.starts_with(".")
  }

  expect Set.of(names.map(name => name.lower_ascii())).size == names.size
}
