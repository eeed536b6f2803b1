// Counts the work of looking words up, so that a page of an inbox can end in time.

// `bytes` are those of the spellings that are found and read. `steps` are those that comparing
// their sounds really takes, which the bytes don't tell: with a loose list of variations, the same
// two words can take thousands of times as many.
pub data Work { bytes: Int, steps: Int }

pub type Budget { limit: Work?, pub readonly spent: Work = Work { bytes: 0, steps: 0 } }

pub fn Budget.new(limit: Work) -> Budget { Budget { limit } }
pub fn Budget.unlimited() -> Budget { Budget { limit: none } }

// Finding a spelling takes as long as reading this many more bytes.
const bytes_to_find = 16

pub fn Budget.spend_reading(edit self, spelling: Str, times: Size = 1) {
  @spent.bytes += times * (bytes_to_find + spelling.size)
}

pub fn Budget.spend_steps(edit self, steps: Size) { @spent.steps += steps }

pub fn Budget.is_spent(self) -> Bool {
  @limit is some(limit) and (@spent.bytes > limit.bytes or @spent.steps > limit.steps)
}
