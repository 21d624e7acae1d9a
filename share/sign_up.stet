// Whether people can create their own accounts. If not, a trimmer has to invite each of them.
pub const anyone_may_sign_up = true
