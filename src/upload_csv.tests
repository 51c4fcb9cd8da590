// Unicode's White_Space characters, except CR and LF.
const spaces = " \t\u{b}\u{c}\u{85}\u{a0}\u{1680}\u{2000}\u{2001}\u{2002}\u{2003}\u{2004}\u{2005}"
  + "\u{2006}\u{2007}\u{2008}\u{2009}\u{200a}\u{2028}\u{2029}\u{202f}\u{205f}\u{3000}"

type Space = Int where 0 <= it < 23
type Padding = List<Space> where it.size <= 2
type Content = word | comma | quote | blank_line | commas_line | inner_spaces

// `inside` goes around the text within its quotes, as does a line break if it has one.
data Cell {
  before: Padding,
  is_quoted: Bool,
  inside: Padding,
  has_line_break: Bool,
  after: Padding,
}

type BlankRow = List<Cell> where it.size <= 7
type BlankRows = List<BlankRow> where it.size <= 3

// How a file writes one of its rows, and the blank rows above it.
data Layout { above: BlankRows, cells: [Cell; 5], ends_in_crlf: Bool }

fn Cell.written(self, text: Str) -> Text {
  needs_quotes = @is_quoted or not text.bytes.all(c => c.is_letter() or c is '_' | '1')
  pad = padding_text(@inside) + if @has_line_break { "\r\n" } else { "" }
  inner = if needs_quotes { "\"{pad}{text.replace("\"", "\"\"")}{pad}\"" } else { "{text}" }
  "{padding_text(@before)}{inner}{padding_text(@after)}"
}

fn padding_text(padding: Padding) -> Text { padding.map(at => "{spaces.char_list()[at]}").join("") }

fn Layout.written(self, row: [Str]) -> Text {
  var lines = @above.map(blank => blank.map(cell => cell.written("")).join(","))
  lines.push(List.filled_by(row.size, at => @cells[at].written(row[at])).join(","))
  lines.map(line => line + if @ends_in_crlf { "\r\n" } else { "\n" }).join("")
}

data NoteRow is csv.Csv { id: Text, count: Int, note: Text }

// Each row, with its line number.
fn notes_in(text: Str, max_rows: Int) -> List<(NoteRow, Int)> {
  sent = multipart.encode([:file("notes", "notes.csv", "text/csv", text)])
  var found = List<(NoteRow, Int)>()
  read(multipart.read_with_files(sent.content_type, sent.body), "notes", file => {
    read_rows<NoteRow>(file, max_rows, (row, line) => found.push((row, line)))
  })

  found
}

test "a file's cells and line numbers are read as written, however it's spaced and quoted" (
  has_mark: Bool,
  header: Layout,
  rows: List<(Layout, Content)>,
  below: Layout,
) {
  var text = if has_mark { "\u{feff}" } else { "" }, expected = List<(NoteRow, Int)>()
  text.add(header.written(["id", "", "count", "", "note"]))
  for (layout, content) in rows {
    note = [
      "word",
      "a, b",
      "a \"b\" , c",
      "a\n \nb",
      "a\r\n,,\r\nb",
      "a{spaces}\"{spaces}\",{spaces}b",
    ][Int(content)]
    line = text.count("\n") + layout.written([]).count("\n")
    expected.push((NoteRow { id: "x", count: 1, note }, line))
    text.add(layout.written(["x", "", "1", "", note]))
  }

  text.add(below.written([]))
  expect notes_in(text, rows.size) == expected
}

test "each kind of white space is dropped around a cell or a column name, and kept inside one" {
  (space, quote) = (each(spaces.char_list()), each("", "\""))
  text = "~'~ID~'~,count,note\n~'~'~,~\n~'~a~b~'~,~'~1~'~,~\n"
  expect notes_in(text.replace("~", "{space}").replace("'", quote), 1)
    == [(NoteRow { id: "a{space}b", count: 1, note: "" }, 3)]
}
