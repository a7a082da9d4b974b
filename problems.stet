// Why a window or a list was refused.
pub type Problem = time_goes_back(position: Size) | sizes_differ(items: Size, times: Size)

pub Problem is Shown {
  fn text(self) -> Text {
    match self {
      :time_goes_back(position) =>
        "the time at position {position} is earlier than the one before it"
      :sizes_differ(items, times) =>
        "each item needs one time, but the lists' sizes are {items} and {times}"
    }
  }
}
