// How far a sheet has got, and how far a student has got with one of its problems.

// A finished sheet is still locked, and its class is over.
pub type Stage = open | locked | finished

// Whether a student came to a sheet's class.
pub type Attendance = present | absent | excused

// A turn at the board.
pub type Turn = called | held_up | unprepared

// What became of a tick, as a screen sums it up in one small square.
pub type Square = blank | ticked | called | held_up | unprepared | canceled
