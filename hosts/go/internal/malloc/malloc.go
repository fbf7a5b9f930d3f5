// Package malloc lets tests see the memory that's taken from malloc, which Go's own statistics leave
// out. It's a package because a test file can't use cgo.
package malloc

/*
#include <stdlib.h>

#if defined __GLIBC__ && (__GLIBC__ > 2 || __GLIBC_MINOR__ >= 33)
#include <malloc.h>
static long long bytes_in_use(void) {
	struct mallinfo2 info = mallinfo2();
	return info.uordblks + info.hblkhd;
}
#else
static long long bytes_in_use(void) { return -1; }
#endif
*/
import "C"

// InUse returns how many bytes the whole process has taken from malloc and not freed, and whether
// this C library can say.
func InUse() (bytes int64, ok bool) {
	bytes = int64(C.bytes_in_use())
	return bytes, bytes >= 0
}
