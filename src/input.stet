// Reads the rows of a CSV file that the user gave, which is one of the export's or the incidents
// file. A row that can't be understood is refused, and never skipped, since skipping it could
// change a decision.
import csv
import ./history { MemberId }

pub data InvalidFile { file: Text, detail: Text }

// `each_row` adds the file and the line to it.
pub data InvalidRow { message: Text }

// `add` is given each row, and the line on which it starts.
pub fn each_row<Row: csv.Csv + Owned>(file: Str, text: Str, add: fn(Row, Size) fails InvalidRow) {
  {
    var reader = csv.named_reader(text, ',')
    reader.rename_columns(name => trim_where(name, is_space_or_line_break))

    // Even a column that may be blank has to be there, or a misspelled one would go unnoticed.
    for column in csv.column_names<Row>() {
      if not reader.names.has(column) {
        fail InvalidFile { file, detail: "the header has no column \"{column}\"" }
      }
    }

    while reader.next() {
      row = decode_trimmed<Row>(reader)
      add(row, reader.line) catch e {
        fail InvalidFile { file, detail: "{e.message}, on line {reader.line}" }
      }
    }
  } catch e {
    match e {
      InvalidFile(invalid) => fail invalid
      csv.ParseError(reason) => fail InvalidFile { file, detail: "{reason}" }
      csv.RecordError(reason) => fail InvalidFile { file, detail: "{reason}" }
    }
  }
}

// These are dropped around a cell. Unicode's line breaks and zero-width characters aren't.
fn is_space(char: Char) -> Bool {
  char is ' ' | '\t' | '\u{a0}' | '\u{1680}' | '\u{2000}'..='\u{200a}' | '\u{202f}' | '\u{205f}'
    | '\u{3000}'
}

// These are dropped around a column's name, which only has to be recognized, and which can end in
// a stray line break if it was typed into a spreadsheet. A cell keeps its line breaks, since names
// and choices are archived exactly.
fn is_space_or_line_break(char: Char) -> Bool { is_space(char) or char is '\n' | '\r' | '\u{c}' }

fn trim_where(text: Str, is_dropped: fn(Char) -> Bool) -> Str {
  var kept = text, rest = text
  while rest.next_char() is some(char) and is_dropped(char) { kept = rest }
  rest = kept
  while rest.next_back() is some(char) and is_dropped(char) { kept = rest }
  kept
}

// A reader drops only ASCII spaces, and its cells can't be changed. So a row that has others around
// a cell is written out without them, and read again.
fn decode_trimmed<Row: csv.Csv + Owned>(reader: csv.Reader) -> Row {
  if reader.row.all(cell => cell.is_ascii() or trim_where(cell, is_space) == cell) {
    return reader.decode<Row>(csv.RecordOptions { trim_cells: true })
  }

  var text = ""
  csv.add_exact_row(edit text, reader.names, ',')
  csv.add_exact_row(edit text, reader.row.map(cell => copy trim_where(cell, is_space)), ',')
  var again = csv.named_reader(text, ',')
  if not again.next() { panic("a row that was written can be read") }
  again.decode<Row>() catch e { fail csv.RecordError { ..e, line: reader.line } }
}

// The member whom a cell names.
pub fn member_id(member_ids: Map<Text, MemberId>, name: Str) -> MemberId {
  member_ids.get(name) else fail InvalidRow { message: "\"{name}\" isn't in members.csv" }
}
