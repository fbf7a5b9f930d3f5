package cutsnap

// #include <stdlib.h>
// #include "callmem.h"
// #include "lib/cutsnap.h"
// extern const cutsnap_Allocator cutsnap_call_allocator;
import "C"

import (
	"runtime"
	"unsafe"
)

// From here on, the library takes its memory from callmem.c. See library.c.
func init() { C.cutsnap_use_allocator(&C.cutsnap_call_allocator) }

// callMemory is what one call of the library works in. None of it is in Go's heap.
type callMemory struct {
	// The heap records all that the library allocates, including its result. The library keeps
	// pointers to it, which it may not do to Go's memory.
	heap *C.cutsnap_Heap

	// A call that stops may leave anything in what it was editing, so it edits these copies.
	starts, ends []uint32
}

// takeCallMemory returns memory that has to be released, or false if there's too little. Until then
// the goroutine stays on its thread, since that keeps both a call's blocks and the reason that it
// stopped.
func takeCallMemory(track Track, limit uint) (callMemory, bool) {
	runtime.LockOSThread()
	m := callMemory{
		heap:   (*C.cutsnap_Heap)(C.calloc(1, C.sizeof_cutsnap_Heap)),
		starts: copyForCall(track.Starts),
		ends:   copyForCall(track.Ends),
	}
	if m.heap == nil || m.starts == nil || m.ends == nil {
		m.release()
		return callMemory{}, false
	}
	m.heap.limit = C.size_t(limit)
	return m, true
}

// release frees the memory, and the library's result with it. The order of its steps matters.
func (m callMemory) release() {
	C.cutsnap_call_release(unsafe.Pointer(unsafe.SliceData(m.ends)))
	C.cutsnap_call_release(unsafe.Pointer(unsafe.SliceData(m.starts)))
	if m.heap != nil {
		// The heap is needed to find its blocks, so those go first.
		C.cutsnap_free_heap(m.heap)
		C.free(unsafe.Pointer(m.heap))
	}

	// Only now that every block is released can all their pages go back to the system.
	C.cutsnap_call_end()

	// Each step above has to run on the thread that took the blocks.
	runtime.UnlockOSThread()
}

// copyForCall returns a copy that has to be released, or nil if there's no memory. One in Go's heap
// would stay with the process long after the call.
func copyForCall(numbers []uint32) []uint32 {
	data := (*uint32)(C.cutsnap_call_allocate(C.size_t(len(numbers)) * C.sizeof_uint32_t))
	if data == nil {
		return nil
	}
	copied := unsafe.Slice(data, len(numbers))
	copy(copied, numbers)
	return copied
}
