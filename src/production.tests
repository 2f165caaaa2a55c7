const header = "stem,species,volume\n"

test "each row is a stem" {
  expect parse("{header}H1-1,pine,0.412\nH1-2,björk,2\n") == [
    Stem { id: "H1-1", species: "pine", volume: 0.412 },
    Stem { id: "H1-2", species: "björk", volume: 2 },
  ]
  expect parse(header).is_empty()
}

test "the order of columns, extra columns, spaces and line endings make no difference" {
  expect parse("\u{feff}volume,operator,stem,species\r\n0.5,Ann, H1-1 ,pine\r\n")
    == [Stem { id: "H1-1", species: "pine", volume: 0.5 }]
}

test "only ASCII spaces and tabs around an identifier are ignored" {
  stems = parse("{header} \tH1-1\t ,pine,1\nH1-1\u{a0},pine,1\n")
  expect stems.map(stem => stem.id) == ["H1-1", "H1-1\u{a0}"]
}

test "extra columns may share a name" {
  expect parse("stem,species,volume,log,log\nH1-1,pine,0.5,4.3,3.7\n")
    == [Stem { id: "H1-1", species: "pine", volume: 0.5 }]
}

test "one wrong row makes the file unreadable" {
  row = each(
    ",pine,1",
    "H1-2,,1",
    "H1-2,pi\u{1b}ne,1",
    "H1-2,pine,",
    "H1-2,pine,-0.001",
    "H1-2,pine,10000.001",
    "H1-2,pine,0.0001",
    "H1-2,pine,1e3",
    "H1-2,pine",
    "H1-2,pine,0,5",
  )
  expect parse("{header}H1-1,pine,1\n{row}\n") fails Unreadable { reason } and reason.contains("3")
}

test "a file needs its header, and has to be text" {
  expect parse("") fails Unreadable { .. }
  expect parse("H1-1,pine,1\n") fails Unreadable { .. }
  expect parse([0xff]) fails Unreadable { reason: "it isn't UTF-8" }
}

test "a row that's still being written isn't counted" {
  expect parse("{header}H1-1,pine,0.4") fails Unreadable { reason: "its last row isn't finished" }
}

// Labels that CSV has to quote, or that a reader might take for something else.
const labels: [Str] = ["H1-1", "007", "#1", "a,b", "say \"x\"", "=1+1", "stem", "björk", "a b"]

type LabelIndex = Int where 0 <= it < 9
type Liters = Int where 0 <= it <= 10_000_000
data Row { id: LabelIndex, species: LabelIndex, liters: Liters, ends_with_crlf: Bool }

fn Row.stem(self) -> Stem {
  Stem { id: labels[@id], species: labels[@species], volume: CubicMeters.units(@liters) }
}

fn cell(text: Str) -> Text {
  if text.has(',') or text.has('"') { quoted(text) } else { text }
}

// The note's line break is no end of a row.
fn Row.line(self) -> Text {
  volume = "{@liters / 1000}.{(@liters % 1000).zero_pad(3)}"
  ending = if @ends_with_crlf { "\r\n" } else { "\n" }
  "{cell(labels[@id])},{cell(labels[@species])},\"a\nnote\",{volume}{ending}"
}

test "a file that's cut anywhere gives just its whole rows, or is refused" (rows: List<Row>) {
  var text = "stem,species,note,volume\n", stems = List<Stem>()
  for row in rows.first_items(6) {
    line = row.line()
    for size in 1..line.size {
      expect parse(concat([text, line.bytes[..size]])) fails Unreadable { .. }
    }

    text.add(line)
    stems.push(row.stem())
    expect parse(text) == stems
  }
}

data Column { name: Text, cell: Text, position: u8, is_repeated: Bool }

fn quoted(text: Str) -> Text { "\"{text.replace("\"", "\"\"")}\"" }

test "other columns make no difference, whatever their names, cells and places" (
  others: List<Column>,
) {
  var names: List<Text> = ["stem", "species", "volume"]
  var cells: List<Text> = ["H1-1", "pine", "0.5"]
  for other in others + others.filter(column => column.is_repeated) {
    at = Int(other.position) % (names.size + 1)
    names.insert(at, quoted("other {other.name}"))
    cells.insert(at, quoted(other.cell))
  }

  expect parse("{names.join(",")}\n{cells.join(",")}\n")
    == [Stem { id: "H1-1", species: "pine", volume: 0.5 }]
}

test "a column that's needed can't come twice, since either might be the right one" {
  name = each("stem", "species", "volume", " volume")
  expect parse("stem,species,volume,{name}\nH1-1,pine,1,2\n") fails Unreadable { .. }
}

test "blank rows are skipped, but not one that has only a note" {
  expect parse("{header}\n,,\nH1-1,pine,1\n\n").size == 1
  expect parse("stem,species,volume,note\n,,,a note\n") fails Unreadable { .. }
}

// Rows of each kind, right and wrong, under the header "stem,species,note,volume".
fn sample_rows() -> List<List<u8>> {
  texts: [Str] = [
    "H1,pine,,1\n",
    " H2 ,björk,,0.5\r\n",
    "\"H3\",pine,\"a\nH9,pine,,1\n\",2\n",
    "H4,pine,\"a\rb \"\"c\"\"\",3\n",
    "\u{feff}H5,pine,,1\n",
    "\n",
    ",,,\r\n",
    "stem,species,note,volume\n",
    "H6,pine,,0.4125\n",
    "H6,pine,1\n",
    "H6,pine,,1,\n",
    ",pine,,1\n",
    "H6,pi\rne,,1\n",
    "H6,pine,,1\r\r\n",
    "H6,pi\rne,\"a\nH9,pine,,1\n\",1\n",
    "H6,\"pi\nne\",,1\n",
  ]

  texts.map(text => copy text.bytes)
    + [concat(["H7,bj", [0xf6], "rk,,1\n"]), concat(["H8,pine,\"", [0xff], "\nH9,pine,,1\n\",1\n"])]
}

test "the good rows are just those that would be accepted alone, wherever the file is cut" (
  picks: List<u8>,
  has_mark: Bool,
) {
  start = "{if has_mark { "\u{feff}\r\n" } else { "" }}stem,species,note,volume\n"
  samples = sample_rows()
  var contents = copy start.bytes, stems = List<Stem>()
  for pick in picks.first_items(8) {
    row = samples[Int(pick) % samples.size]
    for size in 0..row.size { expect good_rows(concat([contents, row[..size]])) == stems }

    contents.extend(row)
    stems += parse(concat([start, row])) catch _ { [] }
    expect good_rows(contents) == stems
  }
}

test "no row is good under a wrong header" {
  start = each("", "stem,species\n", "stem,species,volume,stem\n", "stem,spe\rcies,volume\n")
  expect good_rows("{start}H1-1,pine,1\n{header}H1-2,pine,1\n").is_empty()
}

test "a good row may be long, and may come before broken quoting" {
  row = "H1-1,pine,1,\"{"x".repeat(2 << 20)}\"\n"
  broken = each("H1-2,\"pine,1,\n", "H1-2,pi\"ne,1,\n", "H1-2,\"pi\"ne,1,\n")
  expect good_rows("stem,species,volume,note\n{row}{broken}").map(stem => stem.id) == ["H1-1"]
}
