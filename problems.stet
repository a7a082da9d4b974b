// Why a window, a list or a comparison was refused.
pub type Problem =
  | time_goes_back(position: Size)
  | sizes_differ(items: Size, times: Size)
  | before_itself(position: Size)
  | unordered(position: Size)

pub Problem is Shown {
  fn text(self) -> Text {
    match self {
      :time_goes_back(position) =>
        "the time at position {position} is earlier than the one before it"
      :sizes_differ(items, times) =>
        "each item needs one time, but the lists' sizes are {items} and {times}"
      :before_itself(position) =>
        "the item at position {position} comes before itself, so compare with < and not <="
      :unordered(position) => "the item at position {position} has no place in the order, as happens with a NaN or a comparison that has a tolerance"
    }
  }
}
