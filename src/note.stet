// Decides everything that a note's folder holds, without touching the disk.
import markup
import ./links { Links }
import ./mbox
import ./message { Message }
import ./page
import ./report
import ./rewriting

pub data Note { page: Text, report: Text, is_damaged: Bool, links: Links }

pub fn from_message(mail: Message) -> Note {
  claim result.links.holds(mail.parts)
  claim report.lists_all(result.report, result.links)

  var linked = Links.new(mail.parts), sections = List<Text>(), damage = copy mail.damage
  for body in mail.bodies {
    section = rewriting.rewrite(body.html, found => linked.resolve(found, body.groups))
    if may_drop_message(body.html, section) {
      damage.push_unique("the text: what may be another message is in markup that's left out")
    }

    sections.push(section)
  }

  attachments = linked.parts.filter(part => part.is_attachment()).map(part => part.name)
  if not attachments.is_empty() { sections.push(attachment_list(attachments).into_text()) }

  for at, part in mail.parts {
    if part.damage is some(problem) { damage.push("{linked.parts[at].name}: {problem}") }
  }

  Note {
    page: page.assemble(mail.subject, sections, heading(mail)),
    report: report.write(linked, damage),
    is_damaged: not damage.is_empty(),
    links: linked,
  }
}

// A message whose From line was missed is read as the end of the HTML before it. If that left a
// script or a tag open, rewriting drops the message.
fn may_drop_message(source: Str, rewritten: Str) -> Bool {
  starts = mbox.count_possible_starts(source)
  starts > 0 and mbox.count_possible_starts(rewritten) < starts
}

// Each line has a style of its own, so that it can be read whatever the message's styles are.
fn heading(mail: Message) -> Html {
  fields: List<(Text, Text?)> = [
    ("Subject", mail.subject),
    ("From", mail.sender),
    ("To", mail.recipients),
    ("Date", mail.date),
  ]

  var lines = List<Html>()
  for (name, field) in fields {
    value = field else continue
    lines.push("""
      <div style="all: initial; display: block; padding: 2px 8px; font: 14px sans-serif; color: black; background: #eee">{name}: {value}</div>

      """)
  }

  Html.join(lines)
}

fn attachment_list(names: [Text]) -> Html {
  var items = List<Html>()
  for name in names { items.push("<li><a href=\"./{name}\">{name}</a></li>\n") }
  "<h2>Attachments</h2>\n<ul>\n{items}</ul>\n"
}
