// Keeps the timer deadlines of a hypervisor's guests, for a host that's written in C.

// A panic in an interrupt handler would take down the host and all of its guests.
must not panic

import ./src/counter
