// Simulates a ring of provided buffers, and reads length-prefixed records out of it.

pub module

import ./ring

pub type Ring = ring.Ring
pub type Buffer = ring.Buffer
pub type Positive = ring.Positive
