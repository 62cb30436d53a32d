// Decides everything that a note's folder holds, without touching the disk.
import markup
import ./folder { Folder }
import ./message { Message }

pub data Note { page: Text, folder: Folder }

pub fn from_message(mail: Message) -> Note {
  var files = Folder.new()
  attachments = mail.parts.map(part => files.add(part.wanted_name, part.contents))

  var sections = mail.bodies.map(body => body.html)
  if not attachments.is_empty() { sections.push(attachment_list(attachments).into_text()) }
  Note { page: sections.join("\n<hr>\n"), folder: files }
}

fn attachment_list(names: [Text]) -> Html {
  var items = List<Html>()
  for name in names { items.push("<li><a href=\"./{name}\">{name}</a></li>\n") }
  "<h2>Attachments</h2>\n<ul>\n{items}</ul>\n"
}
