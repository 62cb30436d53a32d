// Saves a message's parts in a note's folder, and decides which file each reference names.
import ./cid
import ./folder { Folder }
import ./message { Part }
import ./reference { Reference }

// The most that the HTML does with a part.
pub type Usage = unreferenced | linked | shown

pub data SavedPart { name: Text, is_image: Bool, usage: Usage }

// Whether the note has to link to this part, since it wouldn't be seen otherwise.
pub fn SavedPart.is_attachment(self) -> Bool { not (@is_image and @usage == :shown) }

pub type Links {
  pub readonly folder: Folder,
  pub readonly parts: List<SavedPart>,  // in the message's order
  index: cid.Index,
}

pub fn Links.new(parts: [Part]) -> Links {
  var files = Folder.new(), saved = List<SavedPart>()
  for part in parts {
    name = files.add(part.wanted_name, part.contents)
    saved.push(SavedPart { name, is_image: part.is_image, usage: :unreferenced })
  }

  Links { folder: files, parts: saved, index: cid.Index.new(parts.map(part => part.label)) }
}

// Returns the name of the file that `found` has to name, or none if it should stay as it is.
// `group` is that of the HTML that it's in.
pub fn Links.resolve(edit self, found: Reference, group: Int?) -> Text? {
  edit part = @parts[try @index.find(found.address, group)]
  if found.purpose is :picture | :backdrop {
    part.usage = :shown
  } else if part.usage == :unreferenced {
    part.usage = :linked
  }

  part.name
}
