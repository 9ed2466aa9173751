// Whether people can create their own accounts. If not, a manager has to invite each of them.
// Any producer can book a stage, so this is off.
pub const anyone_may_join = false
