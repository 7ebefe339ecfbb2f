// Limits the size of the findings. They can grow with the square of a page's size, since one long
// argument or list of choices may be repeated for each of many spellings.

pub data TooManyFindings {}

const max_bytes = 16 << 20

// What a spelling, a choice or a disagreement counts for, besides its text.
const bytes_per_item = 16

pub type Budget { left: Int = max_bytes }

pub fn Budget.new() -> Budget { Budget {} }

// Counts an item that has this much text.
pub fn Budget.spend(edit self, size: Int) {
  @left -= bytes_per_item + size
  if @left < 0 { fail TooManyFindings {} }
}

test "the limit is 16 MiB, with 16 bytes for each item" {
  var budget = Budget.new()
  budget.spend(16_777_216 - 32)
  budget.spend(0)
  expect budget.spend(0) fails TooManyFindings {}
}
