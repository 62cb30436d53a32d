// Reads data: addresses (RFC 2397), which have a picture written out in them.
import codec

pub data Payload { media_type: Text, contents: List<u8> }

pub spec fn has_data_scheme(address: [u8]) -> Bool {
  address.size >= 5
    and address[0] is 'd' | 'D'
    and address[1] is 'a' | 'A'
    and address[2] is 't' | 'T'
    and address[3] is 'a' | 'A'
    and address[4] == ':'
}

pub fn is_data(address: Str) -> Bool {
  claim result == has_data_scheme(address)

  address.size >= 5 and address.bytes[..5].equals_no_case_ascii("data:")
}

// Returns none if `address` isn't a data: address, or is damaged or empty.
pub fn decode(address: Str) -> Payload? {
  claim if result is some(payload) { has_data_scheme(address) and payload.contents.size > 0 }

  if not is_data(address) { return none }
  (header, some(body)) = address[5..].cut('#').0.cut(',') else return none
  words = header.split(';').map(word => word.trim().lower_ascii())
  bytes = body.percent_decode_lenient()
  contents = if words.last() == "base64" { try codec.from_base64_wrapped(bytes) } else { bytes }
  if contents.is_empty() { return none }
  Payload { media_type: words[0], contents }
}

expect decode("DATA:image/PNG; base64,QU JD")
  == Payload { media_type: "image/png", contents: "ABC".bytes }

expect decode("data:image/svg+xml;utf8,%3Ca,b>#c")?.contents == "<a,b>".bytes
expect decode(each("data:image/png;base64,A", "data:image/png", "data:,", "date:,a")) is none
