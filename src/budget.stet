// Counts the steps that comparing words really takes. Their sizes don't tell: with a loose list of
// variations, the same two words can take thousands of times as many.
pub type Budget { limit: Int?, spent: Int = 0 }

pub fn Budget.new(limit: Int) -> Budget { Budget { limit } }
pub fn Budget.unlimited() -> Budget { Budget { limit: none } }

pub fn Budget.spend(edit self, steps: Size) { @spent += steps }
pub fn Budget.is_spent(self) -> Bool { @limit is some(limit) and @spent > limit }
