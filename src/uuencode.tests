import html as tokenizer
import ./message { bodies, parse, part_names }
import ./plain_text
import ./samples { attached, file, html, multipart, plain, uuencoded }

test "a message that would take far more memory than its size is refused" {
  expect parse(uuencoded(20_000, 500, 0)) fails TooCostly {}
}

test "wherever uuencoded files are, they're found, unless their cost is out of all proportion" {
  (header_size, files, lines, is_refused) = each(
    (50_000, 100, 0, false),
    (20_000, 500, 4, false),
    (100, 1000, 0, false),
    (20_000, 500, 0, true),
  )

  text = uuencoded(header_size, files, lines).replace("\n", each("\n", "\r\n"))
  source = each(
    text,
    multipart("alternative", [text, html("")]),
    attached(text),
    file("message/rfc822", "message.eml", multipart("mixed", [text])),
  )

  if is_refused {
    expect parse(source) fails TooCostly {}
  } else {
    expect parse(source).parts.count(part => part.kind == :image) == files
  }
}

// A block's line promises some bytes, and may lack some of the characters that they take.
data BlockLine { promised: Promised, lacking: Lacking }
type Promised = Int where 1 <= it <= 45
type Lacking = Int where 0 <= it <= 3
type BlockLines = List<BlockLine> where it.size <= 3
type Passage = words | empty_line | block(BlockLines, Ending)
type Passages = List<Passage> where it.size <= 6

table Ending | text: Str {
  usual      | "`\nend\n"
  spaced     | " \nend \n"
  trimmed    | "\nend\n"
  abrupt     | "end\n"
}

fn BlockLine.text(self) -> Text {
  "{Char(u8(' ' + @promised))}{"A".repeat(@promised.ceil_div(3) * 4 - @lacking)}\n"
}

test "a plain text loses only its whole uuencoded blocks, and every block is saved" (
  passages: Passages,
  has_cr: Bool,
) {
  var text = "", kept = "", names = List<Text>()
  for at, passage in passages {
    written: Text = match passage {
      :words => "Soup {at}\n"
      :empty_line => "\n"
      :block(lines, ending) =>
        "begin 644 {at}.bin\n{lines.map(line => line.text()).join("")}{ending.text}"
    }

    text.add(written)
    if passage is :block(lines, _) {
      names.push("{at}.bin")
      if lines.all(line => line.lacking == 0) { continue }
    }

    kept.add(written)
  }

  sources: List<Text> = [
    plain(text),
    multipart("mixed", [plain(""), multipart("related", [plain(text)])]),
    multipart("alternative", [plain(text), "Content-Type: text/calendar\n\n"]),
    "Content-Type: text/plain; name=text.txt\n\n{text}",
  ]

  for source in sources {
    mail = parse(if has_cr { source.replace("\n", "\r\n") } else { source })
    expect mail.parts.map(part => part.wanted_name).filter(name => name.ends_with(".bin")) == names

    shown = mail.bodies.map(body => body.html.cut('>').1.map(rest => rest.trim_suffix("</div>")))
    expect shown.map(each_one => tokenizer.unescape(each_one else "")).join("\n").words().list()
      == kept.words().list()
  }
}

test "a block with a short line stays in its place, in one piece with the text around it" {
  (before, after) = ("Soup\n\nbegin 0700 Monday\n12:00 LUNCH\n15:00 HQ\nend\n\nTea\n", "Cake")
  source = multipart("mixed", ["\n{before}begin 644 a\n#04)#\n`\nend\n{after}", html("Pie")])
  expect bodies(source) == [plain_text.as_html(before), plain_text.as_html(after), "Pie"]
  expect part_names(source) == ["Monday", "a"] and parse(source).damage == []
}

test "such a block doesn't bring in a plain version that isn't shown" {
  source = multipart("alternative", [plain("begin 0700 Monday\nLUNCH\nend\n"), html("Soup")])
  expect bodies(source) == ["Soup"] and part_names(source) == ["Monday"]
}
