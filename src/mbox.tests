import extra/mbox as library
import ./samples { from_line, mailbox_of }

// Returns the chunks last first, so that `pop` gives them in order.
fn chunks_of(file: [u8], size: Int) -> List<List<u8>> {
  file.chunks(size).map(chunk => copy chunk).reversed()
}

fn split(file: [u8], chunk_size: Int = 1000) -> List<Text> {
  var chunks = chunks_of(file, chunk_size), messages = List<Text>()
  var reader = Reader.open(() => chunks.pop())
  while reader.next(() => chunks.pop()) is some(message) { messages.push(message.utf8_lossy()) }
  messages
}

test "an empty file has no messages, and any other has to begin with a From line" {
  expect split("") == []
  start = each("\n", "From: Ann\n", "From here on\n", ">", " ", "\u{feff}\n")
  expect split(start + mailbox_of(["A: b\n"])) fails NotMailbox {}
  expect split(mailbox_of(["A: b\n"]).replace("\n", "\r")) fails NotMailbox {}
}

test "a message follows each From line that mail programs write" {
  line = each("", "\u{feff}") + each(
    "From ann@example.com Mon Jan  4 10:00:00 2027",
    "From - Mon Jan 04 10:00:00 2027",
    "From - Mon, 04 Jan 2027 10:00:00 GMT",
    "From - Mon Jan 04 2027 10:00:00 GMT+0100 (CET)",
    "From 1787654321098765432@xxx Mon Jan 04 10:00:00 +0000 2027",
    "From MAILER-DAEMON Mon Jan  4 10:00 2027 -0800",
    `From "Ann Lee"@example.com Mon Jan  4 10:00:00 2027`,
    "From  Mon Jan  4 10:00:00 2027",
    "From -",
    "From ",
  )

  end = each("\n", "\r\n")
  gap = each(end, "")
  expect split("{line}{end}A: 1{end}{gap}{line}{end}A: 2{end}{gap}") == ["A: 1{end}", "A: 2{end}"]
}

test "prose begins no message, even if a field follows it" {
  line = each(
    "From here on",
    "From 10:00 to 12:00 on 4 January 2027 we're closed",
    "From 10:00 on Mon 4 Jan 2027",
    "From Monday, 4 January 2027 at 9:05 p.m.",
    "From ann@example.com",
    "From - the team",
    "from ann@example.com Mon Jan  4 10:00:00 2027",
    " From ann@example.com Mon Jan  4 10:00:00 2027",
  )

  source = "A: b\n\nHello\n\n{line}\nSubject: Soup\n"
  expect split(mailbox_of([source])) == [source]
}

test "a line with a date and other words is prose, unless a field follows it" {
  line = each(
    "From Mon Jan  4 10:00:00 2027",
    "From Ann Mon Jan  4 10:00:00 2027 onward",
    "From what I saw on Mon Jan  4 10:00:00 2027",
    `From the "news" Mon Jan  4 10:00:00 2027`,
  )

  source = "A: b\n\nHello\n\n{line}\nit was fine.\n"
  expect split(mailbox_of([source])) == [source]
  expect split("{from_line}A: 1\n\n{line}\nA: 2\n") == ["A: 1\n", "A: 2\n"]
}

test "a From with nothing after it is prose, unless a field follows it" {
  source = "A: b\n\nFrom \n{each("", "\n", "our shop: soup\n", "https://example.com/\n")}"
  expect split(mailbox_of([source])) == [source]
}

test "a Content-Length can't take in the next message" {
  second = "Subject: Second\n\nHi\n"
  first = "Content-Length: {"Hello\n\n{from_line}{second}".size + each(-1..2)}\n\nHello\n"
  expect split(mailbox_of([first, second])) == [first, second]
}

test "a quoted From loses one >, and other quotes lose none" {
  expect split("{from_line}>From a\n>>>From b\n> From c\n>From: d\na>From e\n>{from_line}")
    == ["From a\n>>From b\n> From c\n>From: d\na>From e\n{from_line}"]
}

test "a message may be empty, or cut short" {
  expect split("{from_line}{from_line}\n{from_line}\n\n{from_line}A: b") == ["", "", "\n", "A: b"]
  expect split(from_line + from_line.trim_end()) == ["", ""]
}

table Line  | text: Str {
  field     | "Subject: Soup\n"
  empty     | "\n"
  empty_dos | "\r\n"
  separator | "From ann@example.com Mon Jan  4 10:00:00 2027\n"
  bare      | "From \n"
  prose     | "From here on\r\n"
  quote     | ">"
}

type ChunkSize = Int where 1 <= it <= 200

test "what another library writes is read back, in chunks of any size" (
  made: List<List<Line>>,
  chunk_size: ChunkSize,
) {
  messages = made.map(lines => lines.map(line => line.text).join("") + "\n")
  var file = List<u8>()
  for source in messages {
    library.write(library.Message { bytes: source.bytes }, edit file)
  }

  expect split(file, chunk_size) == messages
}

test "a message is returned before much of the next has been read" {
  file = mailbox_of(List.filled(100, "A: b\n\n{"Soup\n".repeat(100)}"))
  var chunks = chunks_of(file, 10)
  var reader = Reader.open(() => chunks.pop())
  while reader.next(() => chunks.pop()) is not none { expect reader.unread.size < 100 }
}

test "a file is read whole unless it's a mailbox of several" (lines: List<Line>, size: ChunkSize) {
  file = lines.map(line => line.text).join("")
  count = split(file).size catch NotMailbox(_) { 0 }
  var chunks = chunks_of(file, size)
  if count >= 2 {
    expect read_single(() => chunks.pop()) fails SeveralMessages {}
  } else {
    expect read_single(() => chunks.pop()) == file.bytes
  }
}

table Word | text: Str {
  name     | "ann"
  address  | "<ann@example.com>"
  accented | "Zoë"
  weekday  | "Tue"
  month    | "Jan"
  day      | " 5"
  time     | "10:00:00"
  zone     | "+01:00"
}

test "a line with no year begins a message just if it has a date in a row, and a field follows" (
  before: List<Word>,
  after: List<Word>,
  left_out: u8,
  has_mark: Bool,
  chunk_size: ChunkSize,
) {
  date: List<Word> = [:weekday, :month, :day, :time]
  var middle = copy date
  if left_out < 4 { _ = middle.remove(Int(left_out)) }
  words = before + middle + after
  is_dated = List.filled_by(words.size, at => words[at..].starts_with(date)).has(true)
  line = "{if has_mark { "\u{feff}" } else { "" }}From {words.map(word => word.text).join(" ")}\n"

  fields: List<Text> = ["A: b\n", "Return-Path:<a@b>\n", "X_Keys:\r\n", "To:\tAnn\n"]
  others: List<Text> = ["\nA: b\n", "it was: fine\n", "https://example.com/\n", "12:30 lunch\n", ""]
  for next in fields + others {
    file = "{from_line}A: b\n{line}{next}"
    if is_dated and fields.has(next) {
      expect split(file, chunk_size) == ["A: b\n", next]
      expect split(line + next, chunk_size) == [next]
      expect has_several(line + next + line + next)
    } else {
      expect split(file, chunk_size) == ["A: b\n{line}{next}"]
      expect split(line + next, chunk_size) fails NotMailbox {}
      expect not has_several(file)
    }
  }
}
