fn after(visits: [Visit]) -> Retries {
  var retries = Retries.new()
  for visit in visits { retries.note(visit) }
  retries
}

// Each letter is a file.
fn files(names: Str) -> Set<ListedFile> {
  Set.of(names.chars.map(name => ListedFile { name: "{name}", version: "0".repeat(64), size: 9 }))
}

fn cut_off_in(advanced: Str, wanted: Str) -> Visit {
  Visit { has_failed_machine: true, wanted_at_first: files(wanted), advanced: files(advanced) }
}

const silent = Visit { has_failed_machine: true }
const cut_off = cut_off_in("a", "a")
const garbled = Visit { has_failed_file: true, wanted_at_first: files("a"), advanced: files("a") }

test "the delay doubles up to five minutes" {
  visit = each(silent, garbled)
  expect [1, 2, 3, 8, 9, 10_000].map(count => after(List.filled(count, visit)).delay())
    == [2s, 4s, 8s, 256s, 5m, 5m]
}

test "new bytes or a complete visit start the delays over" {
  expect after([silent, silent, silent, cut_off]).delay() == 2s
  expect after([garbled, silent, silent, Visit {}]) == Retries.new()
  expect not after(List.filled(100, cut_off)).are_used_up()
}

test "a file that never comes out right uses up the attempts, even between cuts" {
  visits = [garbled, cut_off, garbled, cut_off, garbled, cut_off, garbled, cut_off]
  expect not after(visits).are_used_up()
  expect after(visits + [garbled]).are_used_up()
}

test "five changes use up the attempts, even if they go back and forth" {
  other = cut_off_in("b", "b")
  visits = [cut_off, other, cut_off, silent, other, cut_off]
  expect not after(visits).are_used_up()
  expect after(visits + [other]).are_used_up()
}

test "a long download isn't given up on, whether others change or it's new itself" {
  expect not after("bcdefghij".chars.map(name => cut_off_in("a", "a{name}"))).are_used_up()
  expect not after([cut_off] + List.filled(100, cut_off_in("b", "b"))).are_used_up()
}
