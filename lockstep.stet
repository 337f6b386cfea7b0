// Synchronous reactive programs, which advance one instant at a time.
pub module

part program, problems
