fn matches(address: Str, field: Str) -> Bool {
  Index.new([Label { id: copy of_field(field), groups: [] }]).find(address, []) == 0
}

test "brackets are removed and escapes are decoded" {
  expect matches(each("cid:a@b", "CID:a@b", "cid:a%40b", "cid:%61%40%62"), "<a@b>")
  expect matches("cid:a@b", each("a@b", "<a@b> (the logo)"))
  expect matches(each("cid:%c3%A9", "cid:é"), "<é>")
  expect matches("cid:a%2540b", "<a%40b>")
}

test "a comment around the ID isn't part of it" {
  expect matches("cid:a@b", each("(the logo) <a@b>", "<a@b> (was <c@d>)"))
}

test "a word after the ID's comment is part of it" {
  expect not matches(
    "cid:a@b",
    each("<a@b> (logo) x", "<a@b> (logo) <c@d> (icon)", "<a@b> (logo))"),
  )
}

test "a comment that was cut short is still a comment" { expect matches("cid:a@b", "<a@b> (lo") }

test "what isn't an escape stands for itself" {
  expect matches("cid:100%%40b%4", "<100%@b%4>")
  expect matches("cid:a+b#c?d", "<a+b#c?d>")
}

test "nothing else matches" {
  expect not matches(each("cid:A@b", "cid:a", "cid:a@b.c", "cid:a@b#c", "cid:a@b%20"), "<a@b>")
  expect not matches(each("a@b", "mid:a@b", "cid://a@b", "cid:<a@b>", "cid:a%2540b"), "<a@b>")
  expect not matches("cid:a@b", each("<a%40b>", "<a@b>c", "c<a@b>", "<<a@b>>", "<a@b"))
  expect not matches("cid:a+b", "<a b>")
  expect Index.new([Label { id: none, groups: [] }]).find("cid:", []) is none
}

// Every part has the ID "a".
fn index_of(places: [Groups]) -> Index {
  Index.new(places.map(groups => Label { id: copy "a".bytes, groups }))
}

test "of parts with the same ID, the first in the HTML's own group wins, or else the first of all" {
  index = index_of([[1], [2], [2], []])
  expect index.find("cid:a", [2]) == 1
  expect index.find("cid:a", [each(1, 3)]) == 0
  expect index.find("cid:a", []) == 0
}

test "the nearest group that has the ID wins, and its own parts come before nested ones" {
  index = index_of([[1], [4, 3, 2], [3, 2], [2], [7, 6, 5], [6, 5], [8, 5]])
  expect index.find("cid:a", [9, 2]) == 3
  expect index.find("cid:a", [9, 3, 2]) == 2
  expect index.find("cid:a", [5]) == 5
}

test "a reference made from an ID finds that ID and no other" (id: List<u8>, other: List<u8>) {
  labels =
    [other, id].map(each_id => Label { id: copy of_field(concat(["<", each_id, ">"])), groups: [] })

  expect Index.new(labels).find("cid:{id.percent_encode()}", []) == if id == other { 0 } else { 1 }
}

// What RFC 5322 allows on either side of an ID.
type Aside = space | comment(List<Remark>)
type Remark = word | other_id | escaped_opening | escaped_closing | escaped_backslash | inner(Aside)

fn Aside.text(self) -> Text {
  :comment(remarks) = self else return " "
  pieces: List<Text> = remarks.map(remark => match remark {
    :word => "logo"
    :other_id => "<c@d>"
    :escaped_opening => `\(`
    :escaped_closing => `\)`
    :escaped_backslash => `\\`
    :inner(aside) => aside.text()
  })

  "({pieces.join("")})"
}

test "whatever comments it has, a field names its own ID" (
  before: List<Aside>,
  after: List<Aside>,
) {
  pieces = before.map(aside => aside.text()) + ["<a@b>"] + after.map(aside => aside.text())
  expect of_field(pieces.join("").trim()) == "a@b".bytes
}

test "whatever comments it has, a word before the brackets is part of the ID" (
  before: List<Aside>,
  after: List<Aside>,
) {
  for word in ["x", ")", `\`, `"`, "<c@d>"] {
    expect not matches("cid:a@b", "{text_of(before)}{word}{text_of(after)}<a@b>")
  }
}

fn text_of(asides: [Aside]) -> Text { asides.map(aside => aside.text()).join("") }
