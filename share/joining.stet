// Whether people can create their own accounts. Here the organizers invite each of them, since a
// visitor needs no account, and nobody should be able to pose as an officer.
pub const anyone_may_join = false
