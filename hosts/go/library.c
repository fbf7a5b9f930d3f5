#include "lib/cutsnap_rt.c"
#include "lib/cutsnap_try.c"

#include "callmem.h"

const cutsnap_Allocator cutsnap_call_allocator = {
	.allocate = cutsnap_call_allocate,
	.allocate_zeros = cutsnap_call_allocate_zeros,
	.resize = cutsnap_call_resize,
	.release = cutsnap_call_release,
};
