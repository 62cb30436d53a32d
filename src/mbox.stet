// Splits an mbox file into its messages, and holds only one at a time.
//
// extra/mbox would also begin one at prose such as "From 10:00 on 4 January 2027 we're closed".

pub type NotMailbox {}

NotMailbox is Shown {
  fn text(self) -> LogLine {
    "it isn't an mbox file, since it doesn't begin with a From line"
  }
}

pub type SeveralMessages {}

SeveralMessages is Shown {
  fn text(self) -> LogLine {
    "it's a mailbox of several messages, so export it with --mailbox"
  }
}

// Returns a whole file as it's written, unless it's a mailbox of two or more messages. Then it
// fails as soon as it finds the second. `source` returns the next chunk, or none at the end.
pub fn read_single<E>(source: fn() -> List<u8>? fails E) -> List<u8> {
  var reader = Reader {}
  if not reader.has_from_line_at(0, source) {
    while not reader.has_all { reader.read_chunk(source) }
    return reader.unread
  }

  entry = reader.next_entry(source)
  if not reader.unread.is_empty() { fail SeveralMessages {} }
  entry
}

// Whether `read_single` would refuse this file.
pub fn has_several(file: [u8]) -> Bool {
  if after_from(file) is none { return false }

  var chunk: List<u8>? = copy file
  _ = read_single(() => chunk.take()) catch _ { return true }
  false
}

// Counts the lines that begin "From " and are followed by a field. In a message's text, each may
// begin another message that wasn't recognized.
pub fn count_possible_starts(text: [u8]) -> Int {
  var count = 0, follows_from = false
  for line in text.split('\n') {
    if follows_from and is_usual_field(line) { count += 1 }
    follows_from = after_from(line) is not none
  }

  count
}

pub type Reader { unread: List<u8> = [], has_all: Bool = false }

// Fails unless the file is empty or begins with a From line.
pub fn Reader.open<E>(source: fn() -> List<u8>? fails E) -> Reader {
  var reader = Reader {}
  if not reader.has_from_line_at(0, source) and not reader.unread.is_empty() { fail NotMailbox {} }
  reader
}

// Returns the next message as it was before it was put in the mailbox, or none after the last.
pub fn Reader.next<E>(edit self, source: fn() -> List<u8>? fails E) -> List<u8>? {
  entry = @next_entry(source)
  if entry.is_empty() { none } else { message_in(entry) }
}

// An entry runs from one From line to the next, or to the end of the file.
fn Reader.next_entry<E>(edit self, source: fn() -> List<u8>? fails E) -> List<u8> {
  var end = @end_of_line(0, source)
  while not @has_from_line_at(end, source) and end < @unread.size {
    end = @end_of_line(end, source)
  }

  rest = @unread.split_off(end)
  replace(edit @unread, rest)
}

fn Reader.has_from_line_at<E>(edit self, start: Size, source: fn() -> List<u8>? fails E) -> Bool {
  end = @end_of_line(start, source)
  if after_from(@unread[start..end]) is none { return false }

  next_end = @end_of_line(end, source)
  is_from_line(@unread[start..end], @unread[end..next_end])
}

// Reads until it has the line that begins at `start`, and returns the offset after that line.
fn Reader.end_of_line<E>(edit self, start: Size, source: fn() -> List<u8>? fails E) -> Size {
  var searched = start
  loop {
    if @unread[searched..].find('\n') is some(size) { return searched + size + 1 }
    searched = @unread.size
    if @has_all { return searched }
    @read_chunk(source)
  }
}

fn Reader.read_chunk<E>(edit self, source: fn() -> List<u8>? fails E) {
  if source() is some(chunk) { @unread.extend(chunk) } else { @has_all = true }
}

// Drops an entry's From line, the empty line at its end and the > that quotes each From.
fn message_in(entry: [u8]) -> List<u8> {
  blank = if entry.ends_with("\n\r\n") { 2 } else if entry.ends_with("\n\n") { 1 } else { 0 }
  var rest = entry[..entry.size - blank].cut('\n').1 else []
  var message = List<u8>()
  message.reserve(rest.size)
  while not rest.is_empty() {
    line = rest.first_items(rest.find_or_end('\n') + 1)
    is_quoted = line.starts_with(">") and line.trim_start_chars(">").starts_with("From ")
    message.extend(if is_quoted { line[1..] } else { line })
    rest = rest[line.size..]
  }

  message
}

// Mailboxes that were joined may each have begun with a byte order mark.
fn after_from(line: [u8]) -> [u8]? {
  (line.strip_prefix("\u{feff}") else line).strip_prefix("From ")
}

// Tells a From line from prose.
fn is_from_line(line: [u8], next_line: [u8]) -> Bool {
  rest = after_from(line) else return false

  // Some versions of Thunderbird write no sender and no date.
  if rest.trim() is [] | ['-'] { return is_usual_field(next_line) }
  is_sender_and_date(rest) or is_field(next_line) and has_date_in_a_row(rest)
}

fn is_sender_and_date(rest: [u8]) -> Bool {
  // A sender may have spaces between its quotes.
  unquoted = if rest.starts_with("\"") { rest.cut_last('"').1 else rest } else { rest }
  (_, some(date)) = unquoted.cut(' ') else return false
  var kinds = List<DateWord>()
  for word in date.words() {
    kind = kind_of(word.utf8() else return false) else return false
    if kinds.has(kind) { return false }
    if kind != :zone { kinds.push(kind) }
  }

  kinds.size == DateWord.all.size - 1
}

fn has_date_in_a_row(rest: [u8]) -> Bool {
  var latest: [DateWord?; 4] = [none; 4]
  for word in rest.words() {
    latest = [latest[1], latest[2], latest[3], kind_of(word.utf8_lossy())]
    if latest is [some(:weekday), some(:month), some(:day), some(:time)] { return true }
  }

  false
}

// RFC 5322 would also take a time or a web address for a field.
fn is_field(line: [u8]) -> Bool {
  (name, some(value)) = line.cut(':') else return false
  name.all(byte => byte is '!'..='~')
    and name.any(byte => byte.is_letter())
    and not value.starts_with("//")
}

// This is stricter, for a From line that has no date to be known by.
fn is_usual_field(line: [u8]) -> Bool {
  (name, some(_)) = line.cut_bytes(": ") else return false
  not name.is_empty() and name.all(byte => byte.is_letter() or byte.is_digit() or byte == '-')
}

// A whole date has one each of these, in any order, except that zones are optional.
type DateWord = weekday | month | day | time | year | zone

fn kind_of(word: Str) -> DateWord? {
  if "Mon Tue Wed Thu Fri Sat Sun".words().has(word.trim_suffix(",")) { return :weekday }
  if "Jan Feb Mar Apr May Jun Jul Aug Sep Oct Nov Dec".words().has(word) { return :month }
  if is_number(word) {
    return if word.size <= 2 { :day } else { :year }
  }

  if word.split(':').all(part => is_number(part)) { return :time }

  (name, offset) = word.trim_chars(ascii_set("()")).cut_in(ascii_set("+-"))
  is_zone = name.bytes.all(byte => byte is 'A'..='Z') and is_number(offset else "0")
  if is_zone { :zone } else { none }
}

fn is_number(word: Str) -> Bool {
  not word.is_empty() and word.bytes.all(byte => byte.is_digit())
}
