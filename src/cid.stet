// Matches cid: references to Content-IDs, as RFC 2392 says. IDs are compared byte for byte.

// What a reference can know a part by. `group` identifies the multipart/related that it's in.
pub data Label { id: List<u8>?, group: Int? }

// Returns the ID in a Content-ID field, without its angle brackets or a comment after them.
pub fn of_field(value: [u8]) -> [u8] {
  inner = value.strip_prefix("<") else return value
  (id, some(after)) = inner.cut_last('>') else return value
  if after.is_empty() or after.trim_start().starts_with("(") { id } else { value }
}

// Returns the ID that an address names, or none if it isn't a cid: reference.
pub fn of_address(address: [u8]) -> List<u8>? {
  if address.size < 4 or not address[..4].equals_no_case_ascii("cid:") { return none }
  address[4..].percent_decode_lenient()
}

// Finds parts by their IDs. Both maps give the position of the first part that has the key.
pub type Index { anywhere: Map<List<u8>, Size>, in_group: Map<(List<u8>, Int?), Size> }

pub fn Index.new(labels: [Label]) -> Index {
  var anywhere = Map<List<u8>, Size>(), in_group = Map<(List<u8>, Int?), Size>()
  for at, label in labels {
    id = label.id else continue
    if not anywhere.has(id) { anywhere[id] = at }
    if not in_group.has((id, label.group)) { in_group[(id, label.group)] = at }
  }

  Index { anywhere, in_group }
}

// Returns the position of the part that `address` refers to, from HTML that's in `group`. IDs
// should be unique, but a message that was put together from several may repeat them.
pub fn Index.find(self, address: [u8], group: Int?) -> Size? {
  id = try of_address(address)
  @in_group.get((id, group)) else @anywhere.get(id)
}
