// Lays out text for a terminal. Names from the files may have control characters, so the report and
// the notes only print them through these functions.
import unicode { Align }

// Returns an indented table. Each control character in a cell becomes U+FFFD.
pub fn table_text(alignments: [Align], rows: [List<Text>]) -> Text {
  unicode.format_table(rows, alignments).lines().map(line => "  {line}\n").join("")
}

pub fn indented_line(line: Str) -> Text { table_text([:left], [[line]]) }

// Returns the line without its control characters, or spaces at its ends. It goes through a table
// so that a name reads just as it does in the report. `printf.replace_control_chars` would show the
// invisible direction marks that a table leaves out.
pub fn printable(line: Str) -> Text { unicode.format_table([[line]], [:left]).trim() }

test "a name can't send control characters to the terminal" {
  expect table_text([:left], [["a\u{1b}[2J\nb"]]) == "  a\u{fffd}[2J\u{fffd}b\n"
  expect printable("a\u{1b}[2J\nb\u{200f} ") == "a\u{fffd}[2J\u{fffd}b"
}
