// Lays out text for a terminal or a printer.
import printf

const width = 80

pub type Page { pub readonly text: Text = "" }

pub fn Page.new() -> Page { Page {} }

// Names come from the birder's files, so they may hold line breaks or terminal escapes.
pub fn Page.line(edit self, line: Str = "") { @text.add(printf.replace_control_chars(line) + "\n") }

// Writes the items with commas between them, and starts a new line sooner than split one.
pub fn Page.list(edit self, indent: Size, items: [Text]) {
  var row = ""
  for i, item in items {
    piece = if i + 1 < items.size { "{item}," } else { item }
    if not row.is_empty() and row.char_count() + 1 + piece.char_count() > width {
      @line(row)
      row.clear()
    }

    row.add(if row.is_empty() { " ".repeat(indent) } else { " " })
    row.add(piece)
  }

  if not row.is_empty() { @line(row) }
}

test "a list wraps between items, and shows no control characters" {
  var page = Page()
  long = "x".repeat(70)
  page.list(2, [long, "ab cd", "e\u{1b}[2J\nf"])
  page.list(2, [])
  expect page.text == "  {long}, ab cd,\n  e\u{fffd}[2J\u{fffd}f\n"
}
