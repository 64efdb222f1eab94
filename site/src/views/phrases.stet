// Wording that several views share.
const days: List<Text> = [
  "Monday", "Tuesday", "Wednesday", "Thursday", "Friday", "Saturday", "Sunday",
]

// The first night is a Monday.
pub fn day(night: Int) -> Text { days[(night - 1).floor_mod(days.size)] }
