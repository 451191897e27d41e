# bufring
A Stet package that simulates a ring of provided buffers, and reads length-prefixed records out of it.
