// Memory for one call, which goes back to the system when the call ends. malloc won't do for that,
// since it may keep all that's freed, for each thread, and Go's calls move among threads.

#include <stddef.h>

// These are like malloc, calloc, realloc and free, but a block is only for the thread that took it.
void *cutsnap_call_allocate(size_t size);
void *cutsnap_call_allocate_zeros(size_t size);
void *cutsnap_call_resize(void *data, size_t size);
void cutsnap_call_release(void *data);

// Call this once the call has released all its blocks.
void cutsnap_call_end(void);
