// Tells the copies of a message from other mail, without keeping the message.
//
// An ID isn't enough, since a sender may use one twice and a delivery may be cut short. So a
// fingerprint also covers all that a note is made from.
import sha256 { Sha256 }
import ./message { Message }
import ./parts { Part }
import ./plain_text

pub type Fingerprint = [u8; 32]

// Returns none for a message that's never a copy.
pub fn of(mail: Message) -> Fingerprint? {
  claim (result is none) == (mail.id is none)

  var digest = Digest { hash: Sha256.new() }
  digest.add(try mail.id)
  fields: List<Text?> = [mail.subject, mail.sender, mail.recipients, mail.date]
  for field in fields {
    digest.add(field.map(value => value.words().list().join(" ")))
  }

  digest.add("{mail.bodies.size} {mail.parts.size}")
  for body in mail.bodies {
    digest.add_groups(body.groups)
    digest.add_text(plain_text.for_comparing(body.html))  // This changes real HTML too.
  }

  for part in mail.parts { digest.add_part(part) }
  for problem in mail.damage { digest.add(problem) }
  digest.hash.digest()
}

type Digest { hash: Sha256, group_numbers: Map<Int, Int> = Map() }

// The size keeps one piece from running into the next.
fn Digest.add(edit self, piece: [u8]?) {
  contents = piece else return @hash.add("none:")
  @hash.add("{contents.size}:")
  @hash.add(contents)
}

fn Digest.add_part(edit self, part: Part) {
  @add(part.label.id)
  @add_groups(part.label.groups)
  @add(part.wanted_name)
  @add(part.kind.name)
  @add(part.damage)
  if part.contents.has(0) { @add(part.contents) } else { @add_text(part.contents) }
}

// Mail programs change how lines end, and how many empty ones follow a message.
fn Digest.add_text(edit self, text: [u8]) { @add(text.trim_end().replace("\r\n", "\n")) }

// A group is known by its offset in the message, which moves when a server adds a field.
fn Digest.add_groups(edit self, groups: [Int]) {
  for offset in groups {
    next = @group_numbers.size
    number = @group_numbers.get_or_insert(offset, next)
    @add("{number}")
  }

  @add(none)
}
