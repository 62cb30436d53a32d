import ./nesting { Multipart, Surrounding, Wrapping, surrounded }
import ./samples { file, html, multipart, plain, png }

pub fn bodies(source: [u8]) -> List<Text> { parse(source).bodies.map(body => body.html) }

pub fn part_names(source: [u8]) -> List<Text> { parse(source).parts.map(part => part.wanted_name) }

test "the HTML version is chosen over the plain one" {
  expect bodies(multipart("alternative", [plain("Soup"), html("<b>Soup</b>")])) == ["<b>Soup</b>"]
}

test "plain text is escaped, and keeps its lines" {
  expect bodies(plain("1 < 2\n<img>"))
    == ["<div style=\"white-space: pre-wrap\">1 &lt; 2\n&lt;img&gt;</div>"]
}

test "a file with no header isn't mail" {
  expect parse(each("", "<html>Soup</html>")) fails NotMail {}
}

test "images are found even in a version that isn't shown" {
  source = multipart("alternative", [
    multipart("mixed", [plain("Soup"), png("a", "a.png", "A")]),
    multipart("related", [html("Soup"), png("b", "b.png", "B"), "Content-Type: image/gif\n\nC"]),
  ])

  expect part_names(source) == ["a.png", "b.png", "image.gif"]
}

test "a message may be only an image" {
  expect parse(png("a", "a.png", [0, 255, 13, 10])).parts.map(part => part.contents)
    == [[0, 255, 13, 10]]
}

test "a part has its Content-ID, and shares a group only with the HTML that it's related to" {
  related = multipart("related", [multipart("alternative", [html("")]), png("a@b", "a.png", "A")])
  mail = parse(multipart("mixed", [related, related, "Content-Type: image/gif\n\nC"]))
  expect mail.parts.map(part => part.label.id.map(id => id.utf8_lossy())) == ["a@b", "a@b", none]
  expect mail.parts.map(part => part.label.groups)
    == [mail.bodies[0].groups, mail.bodies[1].groups, []]
  expect mail.bodies[0].groups != mail.bodies[1].groups
}

test "the note's own text is a part only if it has a file name" {
  expect part_names("Content-ID: <a>\n" + html("Soup")) == []
  named = "Content-ID: <a>\nContent-Type: text/html; name=soup.html\n\nSoup"
  expect bodies(named) == ["Soup"] and part_names(named) == ["soup.html"]
}

table Leaf     | header: Str                                   | is_image: Bool {
  inline_image | "Content-Type: image/png"                     | true
  rare_image   | "Content-Type: IMAGE/X-Unknown; name=a.txt"   | true
  by_type_name | "Content-Type: application/octet-stream; name=photo.png" | true
  by_file_name | "Content-Type: text/plain\nContent-Disposition: inline; filename=A.JPG" | true
  document     | "Content-Type: application/pdf; name=png.pdf" | false
}

// These build a message from the inside out. `join` and `attach` take the last few parts so far.
type Step = add(Leaf) | add_text | join(Multipart, Few) | attach(Wrapping, Few)
type Few = Int where 1 <= it <= 3
type Steps = List<Step> where it.size <= 24

// A part as it's sent, with the numbers of the images that are in it at any depth.
data Built { source: Text, images: List<Int> = [] }

fn Built.of_all(subtype: Str, parts: [Built], boundary: Str) -> Built {
  Built {
    source: multipart(subtype, parts.map(part => part.source), boundary),
    images: parts.flat_map(part => part.images),
  }
}

fn build(steps: [Step]) -> Built {
  var parts: List<Built> = [Built { source: html("Soup") }]
  for at, step in steps {
    parts.push(match step {
      :add(leaf) => Built {
        source: "Content-ID: <{at}>\n{leaf.header}\n\npart {at}",
        images: if leaf.is_image { [at] } else { [] },
      }
      :add_text => Built { source: html("Cake") }
      :join(kind, count) =>
        Built.of_all(kind.subtype, parts.split_off(max(parts.size - count, 0)), "b{at}x")
      :attach(wrapping, count) => {
        inner = Built.of_all("mixed", parts.split_off(max(parts.size - count, 0)), "b{at}x")
        Built { source: wrapping.around(inner.source), images: inner.images }
      }
    })
  }

  Built.of_all("mixed", parts, "top")
}

test "however parts are nested, each image is found once, with its own ID" (steps: Steps) {
  built = build(steps)
  mail = parse(built.source)
  found = mail.parts.filter(part => part.kind == :image).map(part => {
    "{(part.label.id else []).utf8_lossy()}: {part.contents.utf8_lossy()}"
  })

  expect found.sorted() == built.images.map(at => "{at}: part {at}").sorted()
  expect mail.damage == []
}

// These leave a part in the message itself, and add no HTML.
type BesideNoHtml = Surrounding where it is :beside(_, sibling, _) and sibling != :html
type WithoutHtml = List<BesideNoHtml> where it.size <= 4

test "wherever a message's only HTML is, it's the note's text" (
  surroundings: WithoutHtml,
  is_detached: Bool,
) {
  part = (if is_detached { "Content-Disposition: attachment\n" } else { "" }) + html("<b>Soup")
  mail = parse(surrounded(part, surroundings))
  expect mail.bodies.count(body => body.html == "<b>Soup") == 1
  expect not mail.parts.any(saved => saved.contents == "<b>Soup".bytes)
}

test "HTML stays an attachment if it has a file name, or if the message has its own" {
  named = multipart("mixed", [plain("Soup"), file("text/html", "cake.html", "Cake")])
  expect bodies(named).size == 1 and part_names(named) == ["cake.html"]

  framed = multipart("related", [html("Soup"), html("Cake")])
  expect bodies(framed) == ["Soup"] and part_names(framed) == ["attachment"]
}
