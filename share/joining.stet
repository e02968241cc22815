// Whether people can create their own accounts. A stranger mustn't be able to log or release trays,
// so a supervisor invites each of them.
pub const anyone_may_join = false
