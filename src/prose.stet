// Small helpers for English and for layout.
import unicode
import unicode/wrapping
import ./roster { Child }

const page_width = 78

pub fn listed(items: [Text]) -> Text {
  if items.size <= 1 { return items.join("") }
  "{items[..items.size - 1].join(", ")} and {items[items.size - 1]}"
}

pub fn names(children: [Child]) -> Text { listed(children.map(child => "{child.first_name}")) }

pub fn banner(title: Str) -> Text { "== {title} ".pad_end(page_width, '=') }

pub fn paragraph(text: Str, indent: Str = "") -> List<Text> {
  rows = wrapping.at_spaces(text, F64(page_width - indent.size), word => F64(word.char_count()))
  rows.map(row => indent + row)
}

// Items with commas between them, which wrap only after a comma.
pub fn comma_rows(items: [Text], indent: Str) -> List<Text> {
  var rows = List<Text>()
  for at, item in items {
    piece = item + if at < items.size - 1 { "," } else { "" }
    if edit rows.last() is some(row) and row.char_count() + 1 + piece.char_count() <= page_width {
      row.add(" {piece}")
    } else {
      rows.push(indent + piece)
    }
  }

  rows
}

// A paragraph that follows a label, and wraps under its own start.
pub fn hanging(label: Str, text: Str) -> List<Text> {
  var rows = paragraph(text, " ".repeat(label.size))
  rows[0] = label + rows[0][label.size..]
  rows
}

pub fn aligned(rows: [List<Text>]) -> List<Text> {
  formatted = unicode.format_table(rows, [])
  formatted.lines().map(line => "  {line}")
}

expect names([:ada]) == "Ada"
expect names([:ada, :ben, :cora]) == "Ada, Ben and Cora"
