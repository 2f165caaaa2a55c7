const header = "stem,species,volume\n"

test "each row is a stem" {
  expect parse("{header}H1-1,pine,0.412\nH1-2,björk,2\n") == [
    Stem { id: "H1-1", species: "pine", volume: 0.412 },
    Stem { id: "H1-2", species: "björk", volume: 2 },
  ]
  expect parse(header).is_empty()
}

test "the order of columns, extra columns, spaces and line endings make no difference" {
  expect parse("\u{feff}volume,operator,stem,species\r\n0.5,Ann, H1-1 ,pine\r\n")
    == [Stem { id: "H1-1", species: "pine", volume: 0.5 }]
}

test "one wrong row makes the file unreadable" {
  row = each(
    ",pine,1",
    "H1-2,,1",
    "H1-2,pi\u{1b}ne,1",
    "H1-2,pine,",
    "H1-2,pine,-0.001",
    "H1-2,pine,10000.001",
    "H1-2,pine,0.0001",
    "H1-2,pine",
    "H1-2,pine,0,5",
  )
  expect parse("{header}H1-1,pine,1\n{row}\n") fails Unreadable { reason } and reason.contains("3")
}

test "a file needs its header, and has to be text" {
  expect parse("") fails Unreadable { .. }
  expect parse("H1-1,pine,1\n") fails Unreadable { .. }
  expect parse([0xff]) fails Unreadable { reason: "it isn't UTF-8" }
}

test "a row that's still being written isn't counted" {
  expect parse("{header}H1-1,pine,0.4") fails Unreadable { reason: "its last row isn't finished" }
}
