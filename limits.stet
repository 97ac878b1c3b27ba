// How much a capture may keep, and how that's divided.

pub data Limits {
  budget: Size,  // The most weight that's kept in all.
  head: Size,    // The share of that weight for the first items.
  tail: Size,    // The share for the latest items.
}

pub type BadLimits = no_budget | shares_exceed_budget

pub BadLimits is Shown {
  fn text(self) -> Text {
    match self {
      :no_budget => "the budget has to be at least 1"
      :shares_exceed_budget => "the head and the tail together exceed the budget"
    }
  }
}

pub fn Limits.problem(self) -> BadLimits? {
  if @budget == 0 { return :no_budget }
  if @head + @tail > @budget { return :shares_exceed_budget }
  none
}
