// The breaks and the lunch between a day's interviews.
import ./times { Length, Span }

pub data Breaks { after_minutes: Length, minutes: Length }

pub data Lunch { minutes: Length, within: Span }
  where minutes <= within.minutes(), "minutes must fit inside within"
