// The village's clock. Time is in minutes from the first midnight.

pub const hour = 60
pub const day = 24 * hour

pub fn face(now: Int) -> Text {
  "{(now % day / hour).zero_pad(2)}:{(now % hour).zero_pad(2)}"
}

expect face(3 * day + 6 * hour + 5) == "06:05"
