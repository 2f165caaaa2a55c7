fn after(visits: [Visit]) -> Retries {
  var retries = Retries.new()
  for visit in visits { retries.note(visit) }
  retries
}

const silent = Visit { has_failed_machine: true }
const cut_off = Visit { has_failed_machine: true, bytes_saved: 10 }
const garbled = Visit { has_failed_file: true, bytes_saved: 10 }

test "the delay doubles up to five minutes" {
  visit = each(silent, garbled)
  expect [1, 2, 3, 8, 9, 10_000].map(count => after(List.filled(count, visit)).delay())
    == [2s, 4s, 8s, 256s, 5m, 5m]
}

test "new bytes or a complete visit start the delays over" {
  expect after([silent, silent, silent, cut_off]).delay() == 2s
  expect after([garbled, silent, silent, Visit {}]) == Retries.new()
  expect not after(List.filled(100, cut_off)).are_used_up()
}

test "a file that never comes out right uses up the attempts, even between cuts" {
  visits = [garbled, cut_off, garbled, cut_off, garbled, cut_off, garbled, cut_off]
  expect not after(visits).are_used_up()
  expect after(visits + [garbled]).are_used_up()
}
