// Whether people can create their own accounts. If not, staff have to invite each of them.
pub const anyone_may_join = true

// What someone is told if they may not start a course.
pub const ask_the_staff = "To start a course, ask the staff to approve you."
