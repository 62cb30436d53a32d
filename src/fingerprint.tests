import codec
import ./samples { attached, file, html, multipart, plain, png }

const header = """
  Message-ID: <r1@example.com>
  Subject: Your receipt
  From: shop@example.com
  To: ann@example.com, bob@example.com
  Date: Mon, 4 Jan 2027 10:00:00 +0000

  """

const logo: List<u8> = [0, '\r', '\n', ' ']

const receipt = header + multipart("mixed", [
  multipart("related", [html("<p>Total\n12.50 <img src=cid:a>"), png("a", "logo.png", logo)]),
  "Content-Type: text/csv; name=items.csv\n\nleeks,2\nsalt,1\n",
  file("application/pdf", "bill.pdf", "B"),
])

const originals: List<Text> = [
  receipt,
  header + html("<div>Total\n12.50</div>\n"),
  header + plain("Total\n12.50\n"),
]

fn are_copies(first: [u8], second: [u8]) -> Bool {
  original = of(message.parse(first))
  original is not none and original == of(message.parse(second))
}

test "servers and mail programs may add any fields" (value: List<u8>) {
  source = each(originals)
  name = each("Received", "X-Mozilla-Status", "Delivered-To", "Content-Length", "MIME-Version")
  expect are_copies(source, "{name}: x{codec.hex(value)}\n{source}")
}

test "they may fold a field again, and change how lines and the message end" {
  source = each(originals)
  changed = each(
    source.replace(", bob", ",\n\tbob").replace("Your ", "Your\n  "),
    source.replace("\n", "\r\n"),
    source.replace("\n", "\r\n") + "\r\n",
    source + "\n\n",
    copy source.trim_end(),
  )

  expect are_copies(source, changed)
}

test "they may encode a message again" {
  quoted = "Content-Transfer-Encoding: quoted-printable\n" + html("caf=C3=\n=A9")
  expect are_copies(header + html("café"), header + quoted)
  expect are_copies(receipt, receipt.replace("Your receipt", "=?utf-8?Q?Your_receipt?="))
}

test "only HTML may differ by its last </div>, or by an escaped CR that ends a line" {
  changed = each("Total\n12.50</div>\n", "Total&#13;\n12.50")
  expect are_copies(header + html("Total\n12.50"), header + html(changed))
  expect not are_copies(header + plain("Total\n12.50"), header + plain(changed))
  expect not are_copies(header + html("Total"), header + html("Total</div></div>"))
}

test "space around an ID is ignored, and only the first ID counts" {
  field = each(
    "message-id:<a@b>",
    "Message-Id:\r\n\t<a@b> \t",
    "Message-ID: <a@b>\n ",
    "Message-ID: <a@b>\nMessage-ID: <c@d>",
  )

  expect are_copies("Message-ID: <a@b>\n{html("Soup")}", "{field}\n{html("Soup")}")
}

test "IDs are compared byte for byte" {
  (first, second) = each<([u8], [u8])>(
    ("<a@b>", "<A@b>"),
    ("<a@b>", "<a@B>"),
    ("<a@b>", "<a @b>"),
    ("<a@b>", "=?utf-8?Q?<a@b>?="),
    (['<', 0xfe, '>'], ['<', 0xff, '>']),
  )

  rest = "\n" + html("Soup")
  expect not are_copies(
    concat(["Message-ID: ", first, rest]),
    concat(["Message-ID: ", second, rest]),
  )
}

test "a message with no ID of its own, or an empty one, has no fingerprint" {
  source = each(
    html("Soup"),
    "Message-ID:\n{html("Soup")}",
    "Message-ID: \t\n \n{html("Soup")}",
    "Message-ID: <> \n{html("Soup")}",
    "Resent-Message-ID: <a@b>\nIn-Reply-To: <a@b>\n\nMessage-ID: <a@b>\n",
    attached(receipt),
  )

  expect of(message.parse(source)) is none
}

test "a message that only shares an ID isn't a copy" {
  (original, changed) = each(
    ("Your receipt", "Your refund"),
    ("shop@", "thief@"),
    ("bob@", "carl@"),
    ("4 Jan", "5 Jan"),
    ("12.50", "12.5"),
    ("Total\n", "Total"),
    ("text/html", "text/plain"),
    ("<a>", "<b>"),
    ("logo.png", "icon.png"),
    (codec.base64(logo), codec.base64([0, '\n', ' '])),
    (codec.base64(logo), codec.base64([0, '\r', '\n'])),
    ("leeks,2", "leeks,3"),
    ("text/csv", "text/x-moz-deleted"),
    ("Qg==", "Qw=="),
    ("Qg==", "Qg==!"),
    ("--mixed--\n", ""),
  )

  expect not are_copies(receipt, receipt.replace(original, changed))
}

test "nor is one whose reference means another picture" {
  (text, first, second) = (html("<img src=cid:a>"), png("a", "a.png", "A"), png("a", "b.png", "B"))
  apart = multipart("mixed", [first, multipart("related", [text, second])])
  together = multipart("mixed", [multipart("related", [text, first, second])])
  expect not are_copies(header + apart, header + together)
}

test "nor is one that differs only in which multipart/related is around another" {
  (first, second) = (png("a", "a.png", "A"), png("a", "b.png", "B"))
  text = multipart("related", [html("<img src=cid:a>")], boundary: "inner")
  apart = multipart("mixed", [first, text, multipart("related", [second])])
  together = multipart("mixed", [first, multipart("related", [text, second])])
  expect not are_copies(header + apart, header + together)
}

test "a delivery that was cut short anywhere isn't a copy of the whole one" {
  for size in 1..receipt.trim_end().size {
    _ = message.parse(receipt[..size]) catch _ { continue }
    expect not are_copies(receipt[..size], receipt)
  }
}

test "words that move from one field to the next make another message" {
  expect not are_copies(
    "Message-ID: <a>\nSubject: ab\nFrom: c\n",
    "Message-ID: <a>\nSubject: a\nFrom: bc\n",
  )
  expect not are_copies("Message-ID: <a>\nSubject: a\n", "Message-ID: <a>\nFrom: a\n")
}
