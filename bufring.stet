// Simulates a ring of provided buffers, and reads length-prefixed records out of it.

pub module
