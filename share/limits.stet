// Holds line up first, second and third.
pub const max_rank = 3

// One producer's productions may have this many of a day's places.
pub const max_own_places = 2

// The calendar is open about three years ahead.
pub const max_days_ahead = 1_096

// One challenge can cover this many stages.
pub const max_stages = 10
