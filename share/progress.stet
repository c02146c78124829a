// How far a sheet has got.

pub type Stage = open | locked
