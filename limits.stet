// How much a capture may keep, and how that's divided.

pub data Limits {
  budget: Size,  // The most weight that's kept in all.
  head: Size,    // The share of that weight for the first items.
  tail: Size,    // The share for the latest items.
  before: Size,  // How many items a window has before its flag.
  after: Size,   // How many it has after its flag.
}

pub type BadLimits = no_budget | shares_exceed_budget | before_exceeds_tail

pub BadLimits is Shown {
  fn text(self) -> Text {
    match self {
      :no_budget => "the budget has to be at least 1"
      :shares_exceed_budget => "the head and the tail together exceed the budget"
      :before_exceeds_tail => "the tail is too small to hold the items before a flag"
    }
  }
}

pub fn Limits.problem(self) -> BadLimits? {
  if @budget == 0 { return :no_budget }
  if @head + @tail > @budget { return :shares_exceed_budget }

  // In a full capture, even the lightest items would be gone by the time that their flag came.
  if @before > @tail { return :before_exceeds_tail }
  none
}

// The weight that windows can always have. They also use what the head and the tail leave unused.
pub fn Limits.window_share(self) -> Int { @budget - @head - @tail }
