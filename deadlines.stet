// Keeps the timer deadlines of a hypervisor's guests, for a host that's written in C.
