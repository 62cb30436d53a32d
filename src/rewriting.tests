// Marks each cid: reference with its purpose, and leaves the others alone.
pub fn marked(source: Str) -> Text {
  rewrite(source, found => Target {
    name: "{found.purpose.name}-{try found.address.strip_prefix("cid:")}",
  })
}

test "a reference is found however its attribute is written" {
  source = each(
    `<img src="cid:a">`,
    `<IMG SRC='cid:a'>`,
    "<img\nsrc = cid:a>",
    `<img src=" &#99;id&colon;a ">`,
    `<img src="cid:a" src="cid:b">`,
  )

  expect marked(source) == `<img src="picture-a">`
}

test "each kind of attribute has its purpose" {
  expect marked("<td background=cid:a>") == `<td background="backdrop-a">`
  expect marked("<input type=image src=cid:a>") == `<input type="image" src="picture-a">`
  expect marked("<video poster=cid:a src=cid:b>") == `<video poster="picture-a" src="link-b">`
  expect marked("<svg><image xlink:href=cid:a />") == `<svg><image xlink:href="picture-a"/>`
  expect marked("<object data=cid:a>") == `<object data="embedded-a">`
  expect marked("<embed src=cid:a>") == `<embed src="embedded-a">`
  expect marked("<iframe src=cid:a>") == `<iframe src="embedded-a">`
  expect marked("<link rel='Shortcut Icon' href=cid:a>")
    == `<link rel="Shortcut Icon" href="backdrop-a">`
  expect marked("<link href=cid:a>") == `<link href="link-a">`
  expect marked("<svg><a xlink:href=cid:a>") == `<svg><a xlink:href="link-a">`
  expect marked("<link rel=icon href=cid:a>") == `<link rel="icon" href="backdrop-a">`
  expect marked("<a href=cid:a>") == `<a href="link-a">`
}

test "every attribute that shows a picture is taken for one" {
  (opening, tag, attribute) = each(
    ("", "img", "src"),
    ("", "img", "lowsrc"),
    ("", "image", "src"),
    ("", "input", "src"),
    ("", "video", "poster"),
    ("<svg>", "image", "href"),
    ("<svg>", "image", "xlink:href"),
    ("<svg>", "feImage", "href"),
    ("<svg>", "feImage", "xlink:href"),
    ("", "img", "srcset"),
    ("<picture>", "source", "srcset"),
  )

  expect marked("{opening}<{tag} {attribute}=cid:a>")
    == "{opening}<{tag.lower_ascii()} {attribute}=\"picture-a\">"
}

test "what only looks like a reference is left as it was written" {
  source = each(
    "<P  class=x>[cid:a] &lt;img src=cid:a&gt;\r\n</P >",
    `<img alt="cid:a" title='url(cid:a)'>`,
    "<svg><![CDATA[cid:a & 1<2]]>",
    "<script>'cid:a' < 1</script>",
  )

  expect marked(source) == source
}

test "what only looks like a tag is escaped, and its reference is left alone" {
  source = each(
    `<img alt="cid:a" title='TAG'>`,
    "<!--[if mso]>TAG<![endif]-->",
    "<textarea>TAG</textarea>",
    "<title>TAG</title>",
    "</p title='TAG'>",
  )

  expect marked(source.replace("TAG", "<img src=cid:a>"))
    == source.replace("TAG", "&lt;img src=cid:a>")
}

test "where HTML's escapes don't work, text that looks like a tag still shows as it did" {
  expect marked("<xmp><b>&lt;</xmp>") == "<xmp></xmp><pre>&lt;b&gt;&amp;lt;</pre><xmp></xmp>"
  expect marked("<svg><title>&amp;<![CDATA[<b>&]]>") == "<svg><title>&amp;&lt;b&gt;&amp;"
  expect marked("<style>content:'<b>'</style>") == `<style>content:'<\62 >'</style>`
  expect marked("<script><!--<script></script>a--></script>b") == "<script></script>b"
}

test "a changed tag keeps its other attributes" {
  expect marked(`<img alt='"Fish" &amp; chips' src=cid:a hidden>`)
    == `<img alt="&#34;Fish&#34; &#38; chips" src="picture-a" hidden="">`
}

test "references are found in style attributes and style sheets" {
  expect marked(`<p style="background:url(&quot;cid:a&quot;)">url(cid:b)`)
    == `<p style="background:url(&#34;backdrop-a&#34;)">url(cid:b)`
  expect marked("<style><!-- a>b \{ background: url(cid:a&amp;) } --></style>url(cid:b)")
    == "<style><!-- a>b \{ background: url(backdrop-a%26amp%3B) } --></style>url(cid:b)"
  expect marked("<svg><style><!---->a>b \{ mask: url(&#99;id:<![CDATA[a]]>) }</style>")
    == "<svg><style><!---->a&gt;b \{ mask: url(backdrop-a) }</style>"
}

test "a style sheet in SVG is read whole, and ends at the first tag" {
  expect marked("<svg><style>mask:u<!---->rl(cid:<!-- b -->a)</style>")
    == "<svg><style>mask:url(backdrop-a)</style>"
  tag = each("<g/>", "</g>")
  expect marked("<svg><style>mask:url(cid:a){tag}url(cid:b)</style>")
    == "<svg><style>mask:url(backdrop-a)</style>{tag}url(cid:b)</style>"
  expect marked("<svg><style/>url(cid:a)<g>") == "<svg><style/>url(cid:a)<g>"
}

test "a style sheet that was cut short is rewritten" {
  opening = each("<style>", "<svg><style>")
  expect marked("{opening}mask:url(cid:a)") == "{opening}mask:url(backdrop-a)"
}

test "a style element that closes itself has no sheet" {
  expect marked("<style/>mask:url(cid:a)") == "<style/></style>mask:url(cid:a)"
}

test "attributes that would break the note are removed" {
  expect marked("<base href=//example.com/ target=_top>") == `<base target="_top">`
  expect marked("<meta charset=koi8-r><meta name=viewport>") == "<meta><meta name=viewport>"
  expect marked("<meta http-equiv=refresh content=0>") == `<meta content="0">`
  expect marked("<iframe srcdoc='<img src=a>'></iframe>") == "<iframe></iframe>"
  expect marked("<<base href=a>img src=cid:a>") == "<<base>img src=cid:a>"
}

test "a <plaintext> keeps its text, in an element that can end" {
  expect marked("<plaintext>a &amp;\r\n<b>") == "<pre>a &amp;amp;\n&lt;b&gt;</pre>"
}
