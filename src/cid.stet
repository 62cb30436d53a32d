// Matches cid: references to Content-IDs, as RFC 2392 says. IDs are compared byte for byte.

// The multipart/related parts that are around a part, nearest first. Each is known by its offset in
// the message, so it's less than those that are nested in it or follow it.
pub type Groups = List<Int>

// What a reference can know a part by.
pub data Label { id: List<u8>?, groups: Groups }

pub spec fn is_cid(address: [u8]) -> Bool {
  address.size >= 4
    and address[0] is 'c' | 'C'
    and address[1] is 'i' | 'I'
    and address[2] is 'd' | 'D'
    and address[3] == ':'
}

// The rule: a reference matches an ID that equals it once its escapes are decoded, and nothing
// else.
pub spec fn refers_to(address: [u8], label: Label) -> Bool {
  is_cid(address) and label.id is some(id) and id == address[4..].percent_decoded_leniently(false)
}

// Whether the part at `at` is the one that `address` means, in HTML that's in `groups`. Of the
// parts that it refers to, that's one in the nearest group that has any, or else the first of all.
pub spec fn is_meant(labels: [Label], at: Int, address: [u8], groups: [Int]) -> Bool {
  0 <= at < labels.size and refers_to(address, labels[at]) and every other, label in labels {
    if refers_to(address, label) {
      distance(labels[at], groups) <= distance(label, groups)
        and if distance(labels[at], groups) == distance(label, groups) {
          if distance(label, groups) < groups.size { leads(labels, at, other) } else { at <= other }
        }
    }
  }
}

// How many of the groups around some HTML have to be left to reach a part.
spec fn distance(label: Label, groups: [Int]) -> Int {
  groups.find_where(group => label.groups.has(group)) else groups.size
}

// The order in a group: its own parts come first, and then those of each nested group, likewise.
spec fn leads(labels: [Label], at: Int, other: Int) -> Bool {
  labels.get(at)?.groups.first() is some(own)
    and labels.get(other)?.groups.first() is some(others)
    and (own < others or own == others and at <= other)
}

// Reads `text` by RFC 5322's grammar, from inside `open` comments, and returns how many are open at
// its end. Returns none if it has anything but space outside them.
spec fn comments_open_after(text: [u8], open: Int) -> Int? {
  first = text.first() else return open
  match first {
    '(' => comments_open_after(text[1..], open + 1)
    ' ' | '\t' => comments_open_after(text[1..], open)
    _ if open == 0 => none
    ')' => comments_open_after(text[1..], open - 1)
    '\\' => comments_open_after(text[min(2, text.size)..], open)
    else => comments_open_after(text[1..], open)
  }
}

// Returns the ID in a Content-ID field, without its angle brackets or any comments around them.
pub fn of_field(value: [u8]) -> [u8] {
  claim if value.starts_with("<") and value.ends_with(">") { value == ['<'] + result + ['>'] }

  // Besides the brackets, nothing is dropped but space and comments. The last may be cut short.
  claim result == value or any start in 0..value.size {
    comments_open_after(value[..start], 0) == 0
      and value[start..].starts_with(['<'] + result + ['>'])
      and comments_open_after(value[start + result.size + 2..], 0) is not none
  }

  inner = after_comments(value).strip_prefix("<") else return value
  if inner.strip_suffix(">") is some(id) { return id }
  for at, byte in inner {
    if byte == '>' and inner[at + 1..].trim_start().starts_with("(") {
      return if after_comments(inner[at + 1..]).is_empty() { inner[..at] } else { value }
    }
  }

  value
}

// Skips the space and the comments that a field begins with. Comments nest, and have escapes.
fn after_comments(value: [u8]) -> [u8] {
  claim value.ends_with(result)
  claim if value.starts_with("<") { result == value }

  // It skips nothing else, and only a comment that runs to the field's end can be left open.
  claim comments_open_after(value[..value.size - result.size], 0) is some(open)
    and (open == 0 or result.is_empty())

  var depth = 0, is_escaped = false
  for at, byte in value {
    invariant every end in at..=value.size {
      comments_open_after(value[..end], 0)
        == comments_open_after(value[if is_escaped { min(at + 1, end) } else { at }..end], depth)
    }

    if depth == 0 and byte is not '(' | ' ' | '\t' { return value[at..] }
    if not is_escaped and byte == '(' { depth += 1 }
    if not is_escaped and byte == ')' { depth -= 1 }
    is_escaped = not is_escaped and byte == '\\'
  }

  value[value.size..]
}

// Returns the ID that an address names, or none if it isn't a cid: reference.
pub fn of_address(address: [u8]) -> List<u8>? {
  claim (result is not none) == is_cid(address)
  claim if result is some(id) { id == address[4..].percent_decoded_leniently(false) }

  if address.size < 4 or not address[..4].equals_no_case_ascii("cid:") { return none }
  address[4..].percent_decode_lenient()
}

// The position of the part that leads, for each ID and group. An ID is known by its first part's
// position, so that a long one isn't copied for every group around it.
type Leaders = Map<(Size, Int), Size>

// Finds parts by their IDs.
pub type Index {
  pub readonly labels: ProofOnly<List<Label>>,
  anywhere: Map<List<u8>, Size>,  // the position of the first part that has each ID
  in_group: Leaders,
}
  claim every id, at in @anywhere { at < @labels.size and @labels[at].id == id }
  claim every at, label in @labels {
    if label.id is some(id) { @anywhere.get(id) is some(first) and first <= at }
  }
  claim has_only_members(@in_group, @labels)
  claim every at, label in @labels {
    if label.id is some(id) and @anywhere.get(id) is some(first) {
      every group in label.groups { is_led(@in_group, @labels, at, first, group) }
    }
  }

// Whether the part at `at`, or one that leads it, is the entry for an ID and a group.
spec fn is_led(in_group: Leaders, labels: [Label], at: Int, first: Size, group: Int) -> Bool {
  in_group.get((first, group)) is some(leader) and leads(labels, leader, at)
}

// Whether each entry is a part that has its key's ID, and is in its key's group.
spec fn has_only_members(in_group: Leaders, labels: [Label]) -> Bool {
  every key, at in in_group {
    at < labels.size
      and key.0 < labels.size
      and labels[at].id == labels[key.0].id
      and labels[at].groups.has(key.1)
  }
}

pub fn Index.new(labels: [Label]) -> Index {
  claim result.labels == labels

  var anywhere = Map<List<u8>, Size>()
  for at, label in labels {
    invariant every id, first in anywhere { first < at and labels[first].id == id }

    if label.id is some(id) and not anywhere.has(id) { anywhere[id] = at }
  }

  var in_group = Leaders()
  for at, label in labels {
    invariant every done in 0..at {
      if labels[done].id is some(id) and anywhere.get(id) is some(first) {
        every group in labels[done].groups { is_led(in_group, labels, done, first, group) }
      }
    }

    id = label.id else continue
    first = anywhere.get(id) else panic("every ID has a first part")
    enter(edit in_group, labels, at, first)
  }

  Index { labels: proof_only(labels), anywhere, in_group }
}

// Makes the part at `at` the leader of each of its groups, unless an earlier part leads it.
fn enter(edit in_group: Leaders, labels: [Label], at: Size, first: Size) {
  proved require at < labels.size and first < labels.size and labels[first].id == labels[at].id
  proved require has_only_members(in_group, labels)
  proved require every _, leader in in_group { leader <= at }
  claim has_only_members(in_group, labels)
  claim every _, leader in in_group { leader <= at }
  claim every group in labels[at].groups { is_led(in_group, labels, at, first, group) }
  claim every key, earlier in old in_group {
    in_group.get(key) is some(leader) and leads(labels, leader, earlier)
  }

  groups = labels[at].groups
  for group in groups {
    key = (first, group)
    if in_group.get(key) is some(leader) and labels[leader].groups[0] <= groups[0] { continue }
    in_group[key] = at
  }
}

// Returns the position of the part that `address` refers to, from HTML that's in `groups`. IDs
// should be unique, but a message that was put together from several may repeat them.
pub fn Index.find(self, address: [u8], groups: [Int]) -> Size? {
  claim if result is some(at) { is_meant(@labels, at, address, groups) }
  claim if result is none {
    every label in @labels { not refers_to(address, label) }
  }

  first = try @anywhere.get(try of_address(address))
  for group in groups {
    if @in_group.get((first, group)) is some(at) { return at }
  }

  first
}
