// How far a sheet has got, and how far a student has got with one of its problems.

pub type Stage = open | locked

// A turn at the board.
pub type Turn = called | held_up | unprepared
