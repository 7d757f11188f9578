// Lets gcc compile deadlines.h and deadlines_rt.c with SSE turned off. Include it before either.
//
// The generated header names this builtin, which gcc only declares when SSE is on. Only a library
// that uses floats calls it. So it's left undefined, and such a library would fail to link.
#if defined __x86_64__ && !defined __SSE__
unsigned __builtin_ia32_stmxcsr(void);
#endif
