import ./rewriting { marked }

test "the charset, the policy and the title come first in the head" {
  expect assemble("Fish & chips", ["<!doctype html><html><head><script></script>"])
    == "<!doctype html><html><head>{head.text()}\n<title>Fish &amp; chips</title>\n<script></script>"
}

test "a section that was cut short doesn't swallow the next" {
  unfinished = each(
    "<!-- a",
    "a</",
    "<style>a",
    "<textarea>a</text",
    "<script><!--<script>",
    "<svg><![CDATA[a",
    `<img src="a`,
  )

  page = assemble(none, [marked(unfinished), "<u>"])
  expect html.tokens(page).last() == :start(html.Tag { name: "u" })
}

// Returns the policy that's in force for all of a page. A browser ignores one outside the head, and
// doesn't apply it to what came earlier, so only the tags that open a head may come before it.
fn policy_of(page: Str) -> Text? {
  for token in html.tokenizer(page) {
    match token {
      :start(tag) if tag.name == "meta" and tag.get("http-equiv") is some(header) => {
        if header != "Content-Security-Policy" { return none }
        return try tag.get("content")
      }
      :start(tag) if tag.name is "html" | "head" | "meta" => {}
      :text(text) if text.is_blank() => {}
      :comment(_) => {}
      :start(_) | :text(_) | :end(_) => return none
    }
  }

  none
}

// Returns the sources that a note allows. The first of `directives` that its policy has decides.
fn allowed_sources(directives: Str) -> Text {
  policy = policy_of(assemble(none, ["<p>"])) else panic("no policy")
  for directive in directives.words() {
    for rule in policy.split(';') {
      (name, sources) = rule.trim().cut(' ')
      if name.equals_no_case_ascii(directive) { return sources else "" }
    }
  }

  "anything"
}

test "the policy lets the saved pictures and the message's own styles show" {
  // To some browsers, a file beside the note isn't 'self'.
  expect allowed_sources("img-src default-src") == "'self' file:"
  expect allowed_sources("style-src-elem style-src default-src") == "'unsafe-inline'"
  expect allowed_sources("style-src-attr style-src default-src") == "'unsafe-inline'"
  expect allowed_sources("font-src default-src") == "data:"
}

test "the policy lets a sender run no script, send no form and load nothing else" {
  // These are the standard's fallbacks. The last two directives have none.
  directives = each(
    "script-src-elem script-src default-src",
    "script-src-attr script-src default-src",
    "worker-src child-src script-src default-src",
    "frame-src child-src default-src",
    "object-src default-src",
    "media-src default-src",
    "connect-src default-src",
    "manifest-src default-src",
    "default-src",
    "form-action",
    "base-uri",
  )

  expect allowed_sources(directives) == "'none'"
}

table Opening | text: Str {
  doctype     | "<!doctype html>"
  root        | "<html>"
  head        | "<head>"
  head_end    | "</head>"
  body        | "<body onload=a()>"
  script      | "<script>"
  title       | "<title>"
  comment     | "<!--"
  comment_end | "-->"
  order_mark  | "\u{feff}"
  space       | "\n"
  words       | "Soup"
  open_tag    | "<meta name='"
  own_policy  | `<meta http-equiv="Content-Security-Policy" content="default-src *">`
}

test "however a message begins, our policy is in force first" (bodies: List<List<Opening>>) {
  sections = bodies.map(pieces => marked(pieces.map(piece => piece.text).join("")))
  expect policy_of(assemble("Soup", sections)) is some(policy)
    and policy == policy_of(assemble(none, []))
}

test "the heading is the first thing in the body" {
  (before, after) = each(
    ("", "Soup"),
    ("<!doctype html>\n", "<p hidden>Soup<body>"),
    ("<html><head><title>A</title><style>p \{}</style><link></head>\n<body id=a>", "\nSoup"),
    ("<head><!-- a --><script>a</script></head>", "<table><tr>"),
    ("<head><meta>", "<template><body>"),
  )

  expect assemble(none, [before + after], "<u>Ann</u>").replace("{head.text()}\n", "")
    == "{before}<u>Ann</u>{after}"
}

test "however a message begins, the heading is shown first" (bodies: List<List<Opening>>) {
  sections = bodies.map(pieces => marked(pieces.map(piece => piece.text).join("")))
  page = assemble("Soup", sections, "<u>Ann</u>")
  expect policy_of(page) == policy_of(assemble(none, []))

  tokens = html.tokens(page)
  heading_at = tokens.find(:start(html.Tag { name: "u" })) else panic("no heading")
  for at in 1..heading_at {
    if tokens[at] is :text(text) and not text.is_blank() {
      expect tokens[..at].last_where(token => token is not :text(_)) is some(:start(tag))
        and tag.name is "title" | "script"
    }
  }
}
