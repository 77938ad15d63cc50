// How long things take. Times are in minutes from the start of the evening.
import ./moves { Move }
import ./teamwork { Outcome }

const starting_hour = 20

pub const midnight = 240
pub const tea_minutes = 15
pub const gesture_minutes = 5

pub fn minutes_taken(yours: Move, outcome: Outcome) -> Int {
  // Time only stands still for someone who has gone to bed, so every evening comes to an end.
  claim if yours == :go_to_bed { result == 0 } else { result >= gesture_minutes }

  if yours == :go_to_bed { return 0 }
  if yours == :make_tea { return tea_minutes }
  match outcome {
    :fitted(part, _, _) => if part.is_heavy { 15 } else { 10 }
    else => gesture_minutes
  }
}

// The hour of the day and the minutes past it.
pub fn time_of_day(minute: Int) -> (Int, Int) { ((starting_hour + minute / 60) % 24, minute % 60) }

pub fn clock_text(minute: Int) -> Text {
  (hours, minutes) = time_of_day(minute)
  "{hours.zero_pad(2)}:{minutes.zero_pad(2)}"
}

expect clock_text(65) == "21:05"
expect clock_text(midnight) == "00:00"
