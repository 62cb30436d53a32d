// Makes an element empty if its tag closes itself, as in XHTML, and its contents aren't markup.
//
// A browser ignores the slash in <script/>, and takes all that follows for the script.
import html
import html/scan
import ./raw_text

pub fn needs_end_tag(tag: html.Tag) -> Bool {
  tag.is_self_closing and not tag.foreign and raw_text.contents_of(tag.name) is not none
}

// Returns `source` with an end tag after each start tag that needs one.
pub fn with_end_tags(source: Str) -> Text {
  var ended = "", rest = source

  // The tokenizer reads on as a browser does, so it has to start again after each one.
  while find_first(rest) is some((name, start, end)) {
    if raw_text.contents_of(name) == :endless_text {
      ended.add("{rest[..start]}<pre></pre>")  // This element has no end tag.
    } else {
      ended.add(rest[..end])
      if not scan.is_end_tag(rest, end, name) { ended.add("</{name}>") }
    }

    rest = rest[end..]
  }

  ended + rest
}

// Returns the first such tag's name, and where the tag starts and ends.
fn find_first(source: Str) -> (Text, Int, Int)? {
  var tokens = html.tokenizer(source)
  loop {
    start = tokens.position
    :start(tag) = try tokens.next() else continue
    if needs_end_tag(tag) { return (tag.name, start, tokens.position) }
  }
}

expect with_end_tags("<TITLE />a<plaintext/>b<br/>") == "<TITLE /></title>a<pre></pre>b<br/>"

test "an element is left alone if it has its end tag, or its slash doesn't close it" {
  source = each(
    "<script/></SCRIPT>",
    "<iframe src=a/>b",
    "<svg><title/></svg>",
    "<!-- <title/> -->",
    "<script>'<title/>'</script>",
    "<p title='<style/>'>",
  )

  expect with_end_tags(source) == source
}
