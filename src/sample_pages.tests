// Reads back the pages that the program writes, for the tests.
import html as tokenizer

// Returns what follows the policy that's put in every note's head.
pub fn after_policy(page: Str) -> Str {
  policy = page.cut_text(`<meta http-equiv="Content-Security-Policy"`).1 else panic("no policy")
  policy.cut_text(">\n").1 else panic("the policy doesn't end")
}

// Returns the markup that shows these lines above a note's text. They have to be escaped already.
pub fn heading_of(lines: [Text]) -> Text {
  style = "all: initial; display: block; padding: 2px 8px; font: 14px sans-serif; color: black; "
    + "background: #eee"
  lines.map(line => "<div style=\"{style}\">{line}</div>\n").join("")
}

pub fn start_tags(page: Str) -> List<tokenizer.Tag> {
  tokenizer.tokens(page).filter_map(token => if token is :start(tag) { tag } else { none })
}

pub fn tag_names(page: Str) -> List<Text> { start_tags(page).map(tag => tag.name) }
