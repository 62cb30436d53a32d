// Takes every cid: reference to be present, and any other to be absent.
fn rewritten(list: Str, has_fallback: Bool = false) -> Text {
  rewrite(list, has_fallback, found => match found.address.strip_prefix("cid:") {
    some(name) => Target { name }
    none => Target { name: "missing", is_placeholder: true }
  })
}

test "each version is rewritten, and keeps its descriptor" {
  expect rewritten(" cid:a, cid:b,c 2x,cid:d\n640w ,, ") == "a, b%2Cc 2x, d 640w"
  expect rewritten(each("", " , ")) == ""
}

test "a placeholder never hides a version that's there" {
  expect rewritten("cid:a 1x, https://example.com/b 2x") == "a 1x"
  expect rewritten("https://example.com/b 2x", has_fallback: true) == ""
  expect rewritten("https://example.com/b 2x") == "missing 2x"
}
