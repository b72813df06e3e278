// A report can send machinery into a field, so only people whom a manager has invited may join.
pub const anyone_may_join = false
