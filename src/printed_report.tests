// Reads a report back from its text, so that tests judge what an engineer would see.
import ./code { Reduction }

// The warnings that can be printed below a counter or a companion.
pub const rounding =
  "its step isn't whole, so that can round differently; check any test or index that uses it"

pub const step_is_set =
  "its step is set during the loop; check that it would move equally with other data"

pub const reads_other_cell =
  "it reads a cell that the test doesn't; check that the index is good in every pass"

// A line such as `sum total: passes only add to it`, and the lines that are indented below it.
pub data Item { role: Text, name: Text, words: Text, details: List<Text> }

// One loop's row of the table, and its paragraph.
pub data Entry {
  at: Size,
  index: Text?,
  work: Text,
  gain: Text,
  verdict: Text,
  passes: Int,
  runs: Int,
  items: List<Item>,  // Just those that name a variable.
  has_exit: Bool,
  prints: Bool,
}

pub fn Entry.is_safe(self) -> Bool { @verdict == "independent" or @verdict == "safe with changes" }

fn Entry.names(self, role: Str) -> List<Text> {
  @items.filter(item => item.role == role).map(item => item.name)
}

pub fn Entry.lists(self, role: Str, name: Str) -> Bool {
  @items.any(item => item.role == role and item.name == name)
}

pub fn Entry.item(self, role: Str, name: Str) -> Item? {
  @items.first_where(item => item.role == role and item.name == name)
}

pub fn Entry.reduction(self, name: Str) -> Reduction? {
  Reduction.all.first_where(kind => @lists(kind.name, name))
}

pub fn Entry.is_read_afterward(self, name: Str) -> Bool {
  @items.filter(item => item.name == name).any(item => {
    item.words.ends_with("keep the last one written")
      or item.details.any(line => line.ends_with("is read afterward"))
  })
}

// This also checks that the report gives its scope, and that the table and the paragraphs agree.
pub fn read_report(source: Str, stdout: Str) -> List<Entry> {
  report = after(stdout, "This evidence covers only this run")
  sections = report.trim().split_text("\n\n").list()
  rows = sections[1].lines()
  expect rows[1..].size == sections[3..].size

  var entries = List<Entry>()
  for i, paragraph in sections[3..] {
    expect rows[i + 1].trim().starts_with("{i + 1} ") and paragraph.starts_with("{i + 1}. ")
    entries.push(read_entry(source, rows[i + 1], paragraph))
  }

  entries
}

fn read_entry(source: Str, row: Str, paragraph: Str) -> Entry {
  lines = paragraph.lines()
  heading = lines[0]
  title = between(heading, ". ", " at ")
  place = between(heading, " at ", ": ")
  columns = after(after(row, " {title} "), " {place} ").words().list()
  items = read_items(lines[1..])
  entry = Entry {
    at: offset_of(source, place),
    index: title.strip_prefix("for "),
    work: columns[0],
    gain: columns[1],
    verdict: between(heading, ": ", " ("),
    passes: number(between(heading, "(", " pass")),
    runs: number(between(heading, " in ", " run")),
    items: items.filter(item => item.role[..] is not "exit" | "print"),
    has_exit: items.any(item => item.role == "exit"),
    prints: items.any(item => item.role == "print"),
  }

  (verdict, blockers) = after(row, entry.gain).trim().cut_text(" by ")
  named: List<Text> = if blockers is some(names) {
    names.split_text(", ").map(name => copy name)
  } else {
    []
  }

  expect verdict == entry.verdict and named.sorted() == entry.names("obstacle").sorted()
  expect (verdict == "blocked") == not named.is_empty()
  entry
}

fn read_items(lines: [Str]) -> List<Item> {
  var items = List<Item>()
  for line in lines {
    if line.strip_prefix("     ") is some(detail) {
      items[items.size - 1].details.push(detail)
    } else if line.trim().cut_text(": ") is (subject, some(words)) {
      (role, name) = subject.cut(' ')
      items.push(Item { role, name: name else "", words, details: [] })
    }
  }

  items
}

// Turns a place such as `4:3` into an offset in a source that's all ASCII.
pub fn offset_of(source: Str, place: Str) -> Size {
  line = number(place.cut(':').0)
  column = number(after(place, ":"))
  lines = source.lines()
  expect 1 <= column <= lines[line - 1].size
  lines[..line - 1].sum(above => above.size + 1) + column - 1
}

pub fn after(text: Str, start: Str) -> Text {
  text.cut_text(start).1 else panic("the report lacks some words that it should have")
}

pub fn between(text: Str, start: Str, end: Str) -> Text { after(text, start).cut_text(end).0 }

pub fn number(digits: Str) -> Int {
  digits.replace(",", "").to_int() else panic("expected a number")
}
