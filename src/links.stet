// Saves a message's parts in a note's folder, and decides which file each reference names.
import ./cid
import ./data_url
import ./folder { Folder }
import ./formats
import ./parts { Part }
import ./reference { Purpose, Reference, Target }

const picture_placeholder: [u8] = embed "picture_placeholder.svg"

// This one is transparent, so that the text in front of it can still be read.
const backdrop_placeholder = `<svg xmlns="http://www.w3.org/2000/svg" width="1" height="1"/>`

// The most that the HTML does with a part.
pub type Usage = unreferenced | linked | shown

pub data SavedPart { name: Text, kind: formats.Kind, usage: Usage }

// Whether the note has to link to this part, since it wouldn't be seen otherwise.
pub fn SavedPart.is_attachment(self) -> Bool { not (@kind == :image and @usage == :shown) }

// Why there's no file for a reference.
pub type Absence = no_such_part | not_picture | outside | unreadable

// A file that's saved in place of what `address` names.
pub data Placeholder { name: Text, address: Text, absence: Absence }

// References share a placeholder only if they agree in all of these.
data PlaceholderKey { address: Text, is_backdrop: Bool, absence: Absence }

pub type Links {
  pub readonly folder: Folder,
  pub readonly parts: List<SavedPart>,  // in the message's order
  pub readonly placeholders: List<Placeholder> = [],
  pub readonly extracted: Map<Text, Text> = Map(),  // the file for each data: address
  index: cid.Index,
  placeholder_positions: Map<PlaceholderKey, Size> = Map(),  // where each is in `placeholders`
}
  // The folder begins with a file for each part. The rest are placeholders and data: pictures.
  claim @folder.files.size == @parts.size + @placeholders.size + @extracted.size
  claim every at, part in @parts { @folder.files[at].name == part.name }
  claim every placeholder in @placeholders { @folder.has(placeholder.name) }
  claim every address, name in @extracted {
    data_url.decode(address) is some(payload) and @has_extra_file(name, payload.contents)
  }
  claim @index.labels.size == @parts.size
  claim every key, at in @placeholder_positions {
    at < @placeholders.size
      and @placeholders[at].address == key.address
      and @placeholders[at].absence == key.absence
      and can_explain(key.absence, key.address)
      and @has_extra_file(@placeholders[at].name, drawing_for(key.is_backdrop))
  }

// Whether the folder has this file, and it isn't a part's.
spec fn Links.has_extra_file(self, name: Str, contents: [u8]) -> Bool {
  any at, file in @folder.files {
    at >= @parts.size and file.name == name and file.contents == contents
  }
}

spec fn drawing_for(is_backdrop: Bool) -> [u8] {
  if is_backdrop { backdrop_placeholder.bytes } else { picture_placeholder }
}

spec fn can_explain(absence: Absence, address: Str) -> Bool {
  if cid.is_cid(address) { return absence is :no_such_part | :not_picture }
  absence == if data_url.has_data_scheme(address) { :unreadable } else { :outside }
}

// Whether the folder begins with these parts, and references are matched against their labels.
pub spec fn Links.holds(self, parts: [Part]) -> Bool {
  @parts.size == parts.size and every at, part in parts {
    @folder.files[at].contents == part.contents
      and @index.labels[at] == part.label
      and @parts[at].kind == part.kind
  }
}

// Whether every file of `earlier` is still here, and still belongs to the same part.
pub spec fn Links.extends(self, earlier: Links) -> Bool {
  @index.labels == earlier.index.labels
    and @folder.files.starts_with(earlier.folder.files)
    and @placeholders.starts_with(earlier.placeholders)
}

// Whether `target` is a placeholder's drawing, and is recorded with the address that it stands for.
spec fn Links.stands_in(self, target: Target, found: Reference, absence: Absence) -> Bool {
  target.is_placeholder
    and @has_extra_file(target.name, drawing_for(found.purpose == :backdrop))
    and any placeholder in @placeholders {
      placeholder.name == target.name
        and placeholder.address == found.address
        and placeholder.absence == absence
    }
}

pub fn Links.new(parts: [Part]) -> Links {
  claim result.holds(parts)
  claim every part in result.parts { part.usage == :unreferenced }

  var files = Folder.new(), saved = List<SavedPart>()
  for at, part in parts {
    invariant files.files.size == at and saved.size == at

    name = files.add(part.wanted_name, part.contents)
    saved.push(SavedPart { name, kind: part.kind, usage: :unreferenced })
  }

  Links { folder: files, parts: saved, index: cid.Index.new(parts.map(part => part.label)) }
}

spec fn asks_for_image(found: Reference) -> Bool {
  found.purpose != :link and not (found.purpose == :backdrop and found.address == "")
}

// Returns the file that `found` has to name, or none if it should stay as it is.
// `groups` are those of the HTML that it's in.
pub fn Links.resolve(edit self, found: Reference, groups: [Int]) -> Target? {
  claim @extends(old self)

  // Every image reference names a saved file.
  claim if result is some(target) { @folder.has(target.name) }
  claim (result is none) == (not cid.is_cid(found.address) and not asks_for_image(found))

  // A cid: reference names the file of the part that it means. It names a placeholder if there's
  // none, or if it needs a picture and that part is never one.
  claim if cid.is_cid(found.address) {
    result is some(target)
      and if any label in @index.labels { cid.refers_to(found.address, label) } {
        any at, part in @parts {
          cid.is_meant(@index.labels, at, found.address, groups)
            and if part.kind == :never_image and found.purpose is :picture | :backdrop {
              @stands_in(target, found, :not_picture)
            } else {
              not target.is_placeholder and part.name == target.name
            }
        }
      } else {
        @stands_in(target, found, :no_such_part)
      }
  }

  // Any other image names the picture that's written out in its address, or else a placeholder.
  claim if not cid.is_cid(found.address) and result is some(target) {
    match data_url.decode(found.address) {
      some(payload) => not target.is_placeholder and @has_extra_file(target.name, payload.contents)
      none if data_url.has_data_scheme(found.address) => @stands_in(target, found, :unreadable)
      none => @stands_in(target, found, :outside)
    }
  }

  // No reference gets the file of a part that it doesn't refer to, or makes that part count as
  // used.
  claim every at, part in @parts {
    if not cid.refers_to(found.address, @index.labels[at]) {
      result?.name != part.name and part == (old @parts)[at]
    }
  }

  // No picture or backdrop is left broken by naming a file that's known not to be a picture.
  claim every part in @parts {
    if part.kind == :never_image and result?.name == part.name {
      found.purpose is :embedded | :link
    }
  }

  // A part counts as shown only once it's been given to a picture or a backdrop. Until then, the
  // note links to it.
  claim every at, part in @parts {
    (part.usage == :shown)
      == ((old @parts)[at].usage == :shown
        or result?.name == part.name and found.purpose is :picture | :backdrop)
  }

  if @index.find(found.address, groups) is some(at) {
    is_broken = found.purpose.is_drawn() and @parts[at].kind == :never_image
    return if is_broken { @stand_in(found, :not_picture) } else { @use_part(at, found.purpose) }
  }

  if cid.of_address(found.address) is not none { return @stand_in(found, :no_such_part) }
  if found.purpose == :link { return none }

  // Mail often says background="", which asks for no image.
  if found.purpose == :backdrop and found.address.is_empty() { return none }
  if data_url.is_data(found.address) { @extract(found) } else { @stand_in(found, :outside) }
}

// Returns the file for a data: address, and adds it if it's new.
fn Links.extract(edit self, found: Reference) -> Target {
  proved require data_url.has_data_scheme(found.address)

  if @extracted.get(found.address) is some(name) { return Target { name } }

  payload = data_url.decode(found.address) else return @stand_in(found, :unreadable)
  media_type = formats.type_for_saving_data_url(payload.media_type, payload.contents)
  name = @folder.add(formats.file_name(media_type, "embedded"), payload.contents)
  @extracted[found.address] = name
  Target { name }
}

fn Links.use_part(edit self, at: Size, purpose: Purpose) -> Target {
  edit part = @parts[at]
  if purpose.is_drawn() {
    part.usage = :shown
  } else if part.usage == :unreferenced {
    part.usage = :linked
  }

  Target { name: part.name }
}

// Returns the placeholder for `found`, and adds it if it's new.
fn Links.stand_in(edit self, found: Reference, absence: Absence) -> Target {
  proved require can_explain(absence, found.address)

  is_backdrop = found.purpose == :backdrop
  key = PlaceholderKey { address: found.address, is_backdrop, absence }
  if @placeholder_positions.get(key) is some(at) {
    return Target { name: @placeholders[at].name, is_placeholder: true }
  }

  drawing = if is_backdrop { backdrop_placeholder.bytes } else { picture_placeholder }
  name = @folder.add("missing-{@placeholders.size + 1}.svg", drawing)
  @placeholder_positions[key] = @placeholders.size
  @placeholders.push(Placeholder { name, address: found.address, absence })
  Target { name, is_placeholder: true }
}
