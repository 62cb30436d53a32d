// Decides everything that a note's folder holds, without touching the disk.
import ./message { Message }

pub const page_name = "note.html"

pub data Note { page: Text }

pub fn from_message(take mail: Message) -> Note {
  Note { page: mail.bodies.map(body => body.html).join("\n<hr>\n") }
}
