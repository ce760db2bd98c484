// Whether people can create their own accounts. They can't, since a researcher could then join a
// second time as a panel member, and approve their own explanations.
pub const anyone_may_join = false
