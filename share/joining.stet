// Whether people can create their own accounts. The ratings are for the club alone, so a captain
// invites each member.
pub const anyone_may_join = false
