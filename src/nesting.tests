// The ways that a part can be nested in a message, for the tests that generate them.
import ./samples { attached, file, multipart }

pub table Multipart | subtype: Str {
  mixed             | "mixed"
  related           | "related"
  alternative       | "alternative"
  signed            | "signed"
  digest            | "digest"
  unknown           | "x-unknown"
}

// How one message is attached to another.
pub type Wrapping = plain | global | encoded

pub fn Wrapping.around(self, source: Str) -> Text {
  match self {
    :plain => attached(source)
    :global => "Content-Type: message/global\n\n{source}"
    :encoded => file("message/rfc822", "photo.png", source)
  }
}

pub table Sibling | source: Str {
  text            | "Content-Type: text/plain\n\nSoup"
  image           | "Content-Type: image/gif\n\nA"
  html            | "Content-Type: text/html\n\n<img src=cid:a>"
  namesake        | "Content-Type: image/gif\nContent-ID: <a>\n\nA"
}

// Each puts what's been built so far before (true) or after another part, or attaches it.
pub type Surrounding = beside(Multipart, Sibling, Bool) | inside(Wrapping)
pub type Surroundings = List<Surrounding> where it.size <= 4

pub fn surrounded(part: Str, surroundings: [Surrounding]) -> Text {
  var source: Text = part
  for at, surrounding in surroundings {
    source = match surrounding {
      :beside(kind, sibling, is_first) => {
        parts: List<Text> = if is_first {
          [source, sibling.source]
        } else {
          [sibling.source, source]
        }

        multipart(kind.subtype, parts, "b{at}x")
      }
      :inside(wrapping) => wrapping.around(source)
    }
  }

  source
}
