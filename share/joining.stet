// Whether people can create their own accounts. If not, the head conservator invites each of them.
// Every account sees all of the lab's work, so only turn this on where strangers can't reach it.
pub const anyone_may_join = false
