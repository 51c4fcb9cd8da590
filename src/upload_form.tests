type Padding = nothing | space | tab
type Content = word | comma | quote | blank_line | commas_line

data Cell { before: Padding, is_quoted: Bool, after: Padding }
type BlankRow = List<Cell> where it.size <= 7
type BlankRows = List<BlankRow> where it.size <= 3

// How a file writes one of its rows, and the blank rows above it.
data Layout { above: BlankRows, cells: [Cell; 5], ends_in_crlf: Bool }

fn Cell.written(self, text: Str) -> Text {
  pads = ["", " ", "\t"]
  needs_quotes = @is_quoted or not text.bytes.all(c => c.is_letter() or c is '_' | '1')
  inner = if needs_quotes { "\"{text.replace("\"", "\"\"")}\"" } else { "{text}" }
  "{pads[Int(@before)]}{inner}{pads[Int(@after)]}"
}

fn Layout.written(self, row: [Str]) -> Text {
  var lines = @above.map(blank => blank.map(cell => cell.written("")).join(","))
  lines.push(List.filled_by(row.size, at => @cells[at].written(row[at])).join(","))
  lines.map(line => line + if @ends_in_crlf { "\r\n" } else { "\n" }).join("")
}

data NoteRow is csv.Csv { id: Text, count: Int, note: Text }

test "a file's cells and line numbers are read as written, however it's spaced and quoted" (
  has_mark: Bool,
  header: Layout,
  rows: List<(Layout, Content)>,
  below: Layout,
) {
  var text = if has_mark { "\u{feff}" } else { "" }, expected = List<(NoteRow, Int)>()
  text.add(header.written(["id", "", "count", "", "note"]))
  for (layout, content) in rows {
    note = ["word", "a, b", "a \"b\" , c", "a\n \nb", "a\r\n,,\r\nb"][Int(content)]
    line = text.count("\n") + layout.above.size + 1
    expected.push((NoteRow { id: "x", count: 1, note }, line))
    text.add(layout.written(["x", "", "1", "", note]))
  }

  text.add(below.written([]))
  sent = multipart.encode([:file("notes", "notes.csv", "text/csv", text)])
  var found = List<(NoteRow, Int)>()
  read_rows<NoteRow>(
    multipart.read_with_files(sent.content_type, sent.body),
    "notes",
    rows.size,
    (row, line) => found.push((row, line)),
  )

  expect found == expected
}
