import system { FakeDisk }

with Fs, Disk, FileInfo, FileControl = FakeDisk.new()

test "a file of one kind is never taken for one of another" {
  names: [Str] = ["00000007.json", "correction-00000008.json", "period-00000009.json"]
  expect names.map(name => file_number<Receipt>(name)) == [some(7), none, none]
  expect names.map(name => file_number<Correction>(name)) == [none, some(8), none]
  expect names.map(name => file_number<Period>(name)) == [none, none, some(9)]
}

test "each kind has its own numbers, and a number can only be used once" {
  io.make_folders("data/ledger")
  period = Period { name: "jan", receipts: 1 }
  save("data", 1, period)
  expect is_saved<Period>("data", 1) and not is_saved<Correction>("data", 1)
  expect read<Receipt>("data", 1) fails Damaged { file: "00000001.json", .. }

  expect save("data", 1, Period { ..period, name: "feb" }) fails io.Error { reason: :exists, .. }
  expect read<Period>("data", 1) == period
}
