// A closed period is a numbered file beside the receipts, which says how many of them there were.
// It has the stems of those that no earlier period has. Receipts never change, and new ones get
// higher numbers, so one atomic save fixes its stems for good, without the worker's help.
// It also says how many corrections there were, since no later one may change its figures.
import json { Json }

// The period of the stems that no closed one has.
pub const open_name = "open"

pub type Name = Text where is_name(it)

pub data Period { name: Name, receipts: Size, corrections: Size = 0 }

pub Period is Json { is_saved = true }

fn is_name(text: Str) -> Bool {
  1 <= text.size <= 40
    and text.bytes.all(byte => byte.is_letter() or byte.is_digit() or byte == '-')
    and not text.starts_with("-")
    and text != open_name
}

// Why the office can't have the period that it asked for.
pub type Refusal = bad_name(Text) | already_closed(Text) | unknown(Text)

pub Refusal is Shown {
  fn text(self) -> LogLine {
    match self {
      :bad_name(name) if name == open_name => "open is the name of the period that isn't closed"
      :bad_name(name) => "can't close {name}: a name has 1 to 40 ASCII letters, digits or hyphens, and no hyphen first"
      :already_closed(name) => "the period {name} is already closed"
      :unknown(name) => "there's no period named {name}"
    }
  }
}

// The name of the period that has this receipt's stems.
pub fn name_for(closed: [Period], receipt_number: Int) -> Str {
  // It's the first period that was closed after the receipt was saved, and otherwise the open one.
  claim (result == open_name) == every period in closed { period.receipts < receipt_number }
  claim every at, period in closed {
    if receipt_number <= period.receipts
        and (every earlier in closed[..at] { earlier.receipts < receipt_number }) {
      result == period.name
    }
  }

  closed.first_where(period => receipt_number <= period.receipts)?.name else open_name
}

pub fn is_known(closed: [Period], name: Str) -> Bool {
  name == open_name or closed.any(period => period.name == name)
}

// Whether this period can be the next one to be closed.
pub fn can_follow(closed: [Period], next: Period) -> Bool {
  closed.all(period => {
    period.name != next.name
      and period.receipts <= next.receipts
      and period.corrections <= next.corrections
  })
}
