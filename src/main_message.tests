// Tests what exporting one message gives, by running the real main.
import codec
import server/scenarios { CommandResult, read_file, run_command, write_file }
import ./main { body_of, files_on_disk, with_tool }
import ./sample_pages { heading_of }
import ./samples { attached, gif, html, menu, multipart, pixel, png, with_content_id }

// Exports a receipt, given the rest of its header and its body.
fn export_receipt(rest: Str) -> CommandResult {
  header = "From: Shop <shop@e.example>\nSubject: Your receipt\nMIME-Version: 1.0\n"
  write_file("mail.eml", header + rest)
  run_command("mail.eml note")
}

const receipt_top = "<title>Your receipt</title>\n"
  + heading_of(["Subject: Your receipt", "From: Shop &lt;shop@e.example&gt;"])

// Returns the end of a header, and `encoded` as the body.
fn quoted_text(content_type: Str, encoded: Str) -> Text {
  "Content-Type: {content_type}\nContent-Transfer-Encoding: quoted-printable\n\n{encoded}\n"
}

// References and the report

test "pictures, placeholders and the report are saved beside the note" with scenarios {
  with_tool(() => {
    report = """
      Saved note.html with 1 inline image.

      References to parts that the message doesn't have:
        missing-1.svg stands for "cid:b"

      """

    expect run_command("cake.eml cake") == CommandResult { stdout: report }
    expect read_file("cake/report.txt") == report
    expect body_of("cake") == `<img src="cake.png"><img src="missing-1.svg">`
    expect read_file("cake/cake.png") == "A"
    expect read_file("cake/missing-1.svg") is some(drawing) and drawing.contains("Missing image")
  })
}

test "references name their parts from CSS, a srcset or a link, but not a comment" with scenarios {
  markup = """
    <img src="CID:a%40b"><p style="background:url(cid:c)"><img srcset="cid:d 2x"><img src="cid:A@b">
    <!-- <img src="cid:e"> --><a href="cid:f">Large</a><img src="cid:g">
    """

  source = multipart("related", [
    html(markup),
    with_content_id("a@b", `image/png; name="a.png"`, pixel),
    with_content_id("c", `image/png; name="c.png"`, pixel),
    with_content_id("d", `image/png; name="d.png"`, pixel),
    with_content_id("e", `image/png; name="e.png"`, pixel),
    with_content_id("f", `image/png; name="f.png"`, pixel),
    with_content_id("g", "application/zip; name=g.zip", "\nPK"),
  ])

  with_tool(() => {
    expect run_command("- note", input: source) == CommandResult {
      stdout: """
        Saved note.html with 3 inline images.

        References to parts that the message doesn't have:
          missing-1.svg stands for "cid:A@b"

        Images that nothing refers to, kept as attachments:
          e.png

        Other attachments:
          f.png
          g.zip

        """,
    }

    expect body_of("note") is some(body) and body.starts_with("""
      <img src="a.png"><p style="background:url(c.png)"><img srcset="d.png 2x"><img src="missing-1.svg">
      <!-- &lt;img src="cid:e"> --><a href="f.png">Large</a><img src="g.zip">
      """)
  })
}

test "each kind of image that's missing has its own heading in the report" with scenarios {
  markup = """
    <img src="data:image/gif;base64,{gif}"><img src="data:image/png;base64,@">
    <img src="https://example.com/a.gif">
    <table background="cid:gone"></table><img src="cid:gone"><img src="cid:gone">
    """

  with_tool(() => {
    expect run_command("- note", "Subject: Soup\n" + html(markup)) == CommandResult {
      stdout: """
        Saved note.html with 1 inline image.

        References to parts that the message doesn't have:
          missing-3.svg stands for "cid:gone"
          missing-4.svg stands for "cid:gone"

        Images from outside the message, which weren't fetched:
          missing-2.svg stands for "https://example.com/a.gif"

        Images that are written out in the HTML, but can't be decoded:
          missing-1.svg stands for "data:image/png;base64,@"

        """,
    }
  })
}

test "a reference doesn't match an ID that has a word before its brackets" with scenarios {
  picture = "Content-Type: image/png; name=\"logo.png\"\nContent-ID: (logo) x<a@b>\n{pixel}"
  with_tool(() => {
    expect export_receipt(multipart("related", [html(`<img src="cid:a@b">`), picture]))
      == CommandResult {
        stdout: """
          Saved note.html with 0 inline images.

          References to parts that the message doesn't have:
            missing-1.svg stands for "cid:a@b"

          Images that nothing refers to, kept as attachments:
            logo.png

          """,
      }
  })
}

test "a note can't tell the sender that it was opened, and its links still work" with scenarios {
  hints = `<link rel="preconnect" href="https://u123.track.example">`
    + `<LINK REL="stylesheet DNS-Prefetch" HREF="//u123.track.example/a.css">`
  shop = `<a href="https://shop.example/">Shop</a>`
  with_tool(() => {
    expect export_receipt(html("<html><head>{hints}</head><body>{shop}</body></html>\n"))
      == CommandResult { stdout: "Saved note.html with 0 inline images.\n" }
    expect read_file("note/note.html") is some(page)
      and not page.contains("track.example")
      and page.contains(shop)
  })
}

test "a script that closes itself doesn't leave the note blank" with scenarios {
  markup = `<html><head><script src="x"/><title/><style/></head><body><textarea/>`
    + `<iframe src="https://example.com/v"/><p>Two leeks <img src="cid:a"></body></html>`
  leek = "Content-Type: image/png; name=leek.png\nContent-ID: <a>\n{pixel}"
  with_tool(() => {
    expect run_command("- note", "Subject: Soup\n" + multipart("related", [html(markup), leek]))
      == CommandResult {
        stdout: """
          Saved note.html with 1 inline image.

          Images from outside the message, which weren't fetched:
            missing-1.svg stands for "https://example.com/v"

          """,
      }

    expect body_of("note")
      == "<title>Soup</title>\n<script src=\"x\"/></script><title/></title><style/></style></head>"
        + "<body>{heading_of(["Subject: Soup"])}<textarea/></textarea>"
        + `<iframe src="missing-1.svg"/></iframe><p>Two leeks <img src="leek.png"></body></html>`
  })
}

// Parts that aren't pictures

test "a picture that names a PDF, a web page or a deleted file is reported" with scenarios {
  source = multipart("related", [
    html(["gone", "a", "b", "c", "d"].map(id => "<img src=cid:{id}>").join("") + "<a href=cid:a>"),
    menu,
    with_content_id("b", "image/png; name=bowl.png", "\n <HTML>404</HTML>"),
    with_content_id("b", "image/png; name=later.png", pixel),
    with_content_id("c", `text/x-moz-deleted; name="Deleted: pot.png"`, "\nYou deleted it."),
    with_content_id("d", "image/png; name=leek.png", pixel),
  ])

  with_tool(() => {
    expect run_command("- note", input: source) == CommandResult {
      stdout: """
        Saved note.html with 1 inline image.

        References to parts that the message doesn't have:
          missing-1.svg stands for "cid:gone"

        References to parts that aren't pictures:
          missing-2.svg stands for "cid:a"
          missing-3.svg stands for "cid:b"
          missing-4.svg stands for "cid:c"

        Images that nothing refers to, kept as attachments:
          later.png

        Other attachments:
          menu.pdf
          bowl.png
          Deleted_ pot.png

        """,
    }

    placeholders = [1, 2, 3, 4].map(number => "<img src=\"missing-{number}.svg\">").join("")
    expect body_of("note") is some(body)
      and body.starts_with(placeholders + `<img src="leek.png"><a href="menu.pdf">`)
  })
}

test "a picture that names an attached message's PDF is reported as missing" with scenarios {
  forwarded = "Subject: Menu\n" + multipart(
    "mixed",
    [
      menu,
      with_content_id("a", `image/png; name="later.png"`, pixel),
      with_content_id("b", `image/png; name="leek.png"`, pixel),
    ],
    boundary: "inner",
  )

  source = multipart("mixed", [html(`<img src="cid:a"><img src="cid:b">`), attached(forwarded)])

  with_tool(() => {
    expect run_command("- note", input: source) == CommandResult {
      stdout: """
        Saved note.html with 1 inline image.

        References to parts that the message doesn't have:
          missing-1.svg stands for "cid:a"

        Images that nothing refers to, kept as attachments:
          later.png

        Other attachments:
          message.eml

        """,
    }
  })
}

// Pictures with no type

test "a picture with no type is shown, and isn't printed as text" with scenarios {
  source = multipart("mixed", [html(`<img src="cid:a">`), "Content-ID: <a>\n{pixel}"])
  with_tool(() => {
    expect export_receipt(source)
      == CommandResult { stdout: "Saved note.html with 1 inline image.\n" }
    expect body_of("note") == "{receipt_top}<img src=\"image.png\">"
    expect files_on_disk().get("note/image.png")
      == codec.from_base64_wrapped(pixel.cut_text("\n\n").1 else "")
  })
}

test "a picture with no type wins over a later one with its ID, and words stay text"
    with scenarios {
  source = multipart("mixed", [
    html(`<img src="cid:a">`),
    "Content-ID: <a>\nContent-Transfer-Encoding: base64\n\n/9j/4AAQSkZJRgABAQAAAQABAAD/2Q==",
    "Content-Type: image/png; name=\"later.png\"\nContent-ID: <a>\n{pixel}",
    "\nGIF89a is the format that I used.",
  ])

  with_tool(() => {
    expect export_receipt(source) == CommandResult {
      stdout: """
        Saved note.html with 1 inline image.

        Images that nothing refers to, kept as attachments:
          later.png

        """,
    }

    expect body_of("note") is some(body)
      and body.contains(`<img src="image.jpg">`)
      and body.contains("GIF89a is the format that I used.")
  })
}

test "a picture that an attached message calls plain text is saved" with scenarios {
  picture = "Content-Type: text/plain\nContent-Transfer-Encoding: base64\n\n{gif}"
  forwarded =
    "Subject: Logo\nMIME-Version: 1.0\n" + multipart("mixed", [html("<p>Our logo"), picture])
  source = multipart("mixed", [html("<p>See below."), attached(forwarded)], boundary: "outer")
  with_tool(() => {
    expect export_receipt(source) == CommandResult {
      stdout: """
        Saved note.html with 0 inline images.

        Images that nothing refers to, kept as attachments:
          image.gif

        Other attachments:
          message.eml

        """,
    }

    expect files_on_disk().get("note/image.gif") == codec.from_base64(gif)
  })
}

// Names

test "a file's name is changed if it's taken, hidden or unsafe" with scenarios {
  pictures = ["logo.png", "LOGO.PNG", ".hidden.png", "run.exe"].map(
    name => "Content-Type: image/png; name=\"{name}\"\n{pixel}"
  )
  documents = [
    "note.html",
    ".receipt",
    "Invoice 01/2027.pdf",
    "=?utf-8?Q?Invoice=0A2027.pdf?=",
  ].map(name => "Content-Type: application/pdf; name=\"{name}\"\n\n%PDF-1.4")
  source = multipart("mixed", [html("<p>Soup")] + pictures + documents)
  with_tool(() => {
    expect run_command("- note", input: source) == CommandResult {
      stdout: """
        Saved note.html with 0 inline images.

        Images that nothing refers to, kept as attachments:
          logo.png
          LOGO-2.PNG
          hidden.png
          run.exe.png

        Other attachments:
          note-2.html
          unnamed.receipt
          2027.pdf
          attachment

        """,
    }
  })
}

// Damage

test "a damaged message is exported as far as it goes, and says so" with scenarios {
  source = multipart("related", [html("<img src=cid:a>"), png("a", "a.png", "ABCDEF")])
  with_tool(() => {
    expect run_command("- out", input: source.cut_text("EVG").0) == CommandResult {
      exit_code: 1,
      stdout: """
        Saved note.html with 1 inline image.

        The message is damaged, so the note may be incomplete:
          a message ends before its closing boundary, so its last part may be truncated
          a.png: a part's Base64, quoted-printable or uuencode is damaged

        """,
      stderr: "mailnote: the note is saved, but the message is damaged\n",
    }

    expect read_file("out/a.png") == "ABC"
  })
}

test "a reference to an empty image names a file that's there" with scenarios {
  source = multipart("related", [html("<img src=cid:a>"), png("a", "a.png", "")])
  with_tool(() => {
    expect run_command("- out", input: source).exit_code == 1
    expect body_of("out") == `<img src="a.png">`
    expect read_file("out/a.png") == ""
  })
}

// Character sets

test "text in a character set that isn't known is saved, and reported" with scenarios {
  source = quoted_text("text/html; charset=x-cyr", "<p>=F0=D2=C9=D7=C5=D4")
  with_tool(() => {
    expect export_receipt(source) == CommandResult {
      exit_code: 1,
      stdout: """
        Saved note.html with 0 inline images.

        The message is damaged, so the note may be incomplete:
          the text: its character set, "x-cyr", isn't known

        """,
      stderr: "mailnote: the note is saved, but the message is damaged\n",
    }

    expect body_of("note") == "{receipt_top}<p>ðÒÉ×ÅÔ\n"
  })
}

test "a character set's name can't control the terminal" with scenarios {
  source = quoted_text("text/plain; charset=\"X\u{1b}[2J\"", "=F0")
  with_tool(() => {
    expect export_receipt(source).stdout.ends_with(", \"X\u{fffd}[2J\", isn't known\n")
  })
}

test "an unknown character set does no harm to UTF-8, or if the HTML names its own" with scenarios {
  (content_type, encoded, text) = each(
    ("text/html; charset=x-cyr", `<meta charset=3D"koi8-r"><p>=F0=D2=C9=D7=C5=D4`, "Привет"),
    ("text/plain; charset=unknown-8bit", "caf=C3=A9", "café"),
  )

  with_tool(() => {
    expect export_receipt(quoted_text(content_type, encoded))
      == CommandResult { stdout: "Saved note.html with 0 inline images.\n" }
    expect body_of("note") is some(body) and body.contains(text)
  })
}

// Uuencode

test "text that only looks like a uuencoded file stays in the note" with scenarios {
  text = "begin 0700 Monday\nLUNCH 12:00-12:30\nend\n"
  with_tool(() => {
    expect run_command("- note", "Subject: My shift\n\n{text}") == CommandResult {
      stdout: "Saved note.html with 0 inline images.\n\nOther attachments:\n  Monday\n",
    }

    expect body_of("note") is some(body) and body.contains(">{text}</div>")
  })
}

test "a short line is damage in a uuencoded block that uses backquotes" with scenarios {
  whole = "begin 644 dot.gif\nJ1TE&.#EA`0`!`(```````/___R'Y!`$`````+``````!``$```(!1``[\n`\nend\n"
  cut_short = "begin 644 cut.bin\nM04)#`04)#\n`\nend\n"
  with_tool(() => {
    expect run_command("- note", "Subject: Soup\n\nHere they are.\n{whole}{cut_short}")
      == CommandResult {
        exit_code: 1,
        stdout: """
          Saved note.html with 0 inline images.

          The message is damaged, so the note may be incomplete:
            cut.bin: a part's Base64, quoted-printable or uuencode is damaged

          Images that nothing refers to, kept as attachments:
            dot.gif

          Other attachments:
            cut.bin

          """,
        stderr: "mailnote: the note is saved, but the message is damaged\n",
      }

    expect body_of("note") is some(body)
      and body.contains(cut_short)
      and not body.contains("begin 644 dot.gif")
  })
}
