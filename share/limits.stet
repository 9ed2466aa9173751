// Holds line up first, second and third.
pub const max_rank = 3
