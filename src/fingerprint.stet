// Tells the copies of a message from other mail, without keeping the message.
//
// An ID isn't enough, since a sender may use one twice and a delivery may be cut short. So a
// fingerprint also covers all that a note is made from.
import bytes { Bytes }
import sha256
import ./message { Body, Message, Part }

pub type Fingerprint = [u8; 32]

// A message, without what differs between its copies, and with digests for its contents.
data Outline {
  id: List<u8>,
  fields: List<Text?>,
  bodies: List<(Fingerprint, Int?)>,
  parts: List<PartOutline>,
  damage: List<Text>,
}

data PartOutline {
  id: List<u8>?,
  group: Int?,
  wanted_name: Text,
  is_image: Bool,
  contents: Fingerprint,
  damage: Text?,
}

Outline is Bytes { is_saved = false }

// Returns none for a message that's never a copy.
pub fn of(mail: Message) -> Fingerprint? {
  claim (result is none) == (mail.id is none)

  id = try mail.id
  fields: List<Text?> = [mail.subject, mail.sender, mail.recipients, mail.date]
  var groups = Map<Int, Int>()
  outline = Outline {
    id,
    fields: fields.map(field => field.map(value => value.words().list().join(" "))),
    bodies: mail.bodies.map(body => (of_body(body), renumber(body.group, edit groups))),
    parts: mail.parts.map(part => outline_of(part, edit groups)),
    damage: mail.damage,
  }

  sha256.sha256(bytes.encode(outline))
}

fn outline_of(part: Part, edit groups: Map<Int, Int>) -> PartOutline {
  PartOutline {
    id: part.label.id,
    group: renumber(part.label.group, edit groups),
    wanted_name: part.wanted_name,
    is_image: part.is_image,
    contents: if part.contents.has(0) {
      sha256.sha256(part.contents)
    } else {
      of_text(part.contents)
    },
    damage: part.damage,
  }
}

// A group is known by its offset in the message, which moves when a server adds a field.
fn renumber(group: Int?, edit numbers: Map<Int, Int>) -> Int? {
  next = numbers.size
  numbers.get_or_insert(try group, next)
}

// A plain text has been put in a <div>, with each CR escaped.
fn of_body(body: Body) -> Fingerprint {
  of_text(body.html.trim_end().trim_suffix("</div>").replace("&#13;\n", "\n"))
}

// Mail programs change how lines end, and how many empty ones follow a message.
fn of_text(text: [u8]) -> Fingerprint { sha256.sha256(text.trim_end().replace("\r\n", "\n")) }
