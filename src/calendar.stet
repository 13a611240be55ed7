// The days of the month, and the times of day. In the code a day counts from 0, so it's also a
// position in the deal's days and in the ledge's incidents.

pub const day_count = 28
pub const days_before_news = 14

// Night comes early, when a misstep sends Martin to bed.
pub type Phase = morning | evening | night | over

// The player counts from 1, and so does a comment that says "day 15".
pub fn day_number(day: Int) -> Int { day + 1 }

pub fn is_after_news(day: Int) -> Bool { day >= days_before_news }
