// `stet` writes the library's C into lib/, beside its archive. cgo only compiles the C files in the
// package's own folder, so this one includes them: the runtime, and the forms of the exports that
// give a status where a call would otherwise abort the process.
#include "lib/cutsnap_rt.c"
#include "lib/cutsnap_try.c"

#include "callmem.h"

// The library would use malloc, which may keep a finished call's memory. memory.go gives it this
// allocator instead, before any call is made.
const cutsnap_Allocator cutsnap_call_allocator = {
	.allocate = cutsnap_call_allocate,
	.allocate_zeros = cutsnap_call_allocate_zeros,
	.resize = cutsnap_call_resize,
	.release = cutsnap_call_release,
};
