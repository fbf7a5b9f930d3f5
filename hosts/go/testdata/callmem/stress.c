// Takes, resizes and releases blocks of every kind at random, on several threads at once. Each
// has to keep its own bytes, even when the system refuses memory, and a call has to end with none.

#define _GNU_SOURCE
#include <assert.h>
#include <pthread.h>
#include <stdlib.h>
#include <sys/mman.h>

static _Thread_local unsigned seed;
static _Thread_local long mappings, refusals;
static int may_refuse;

static size_t below(size_t limit) { return rand_r(&seed) % limit; }

static int is_refused(void) { return may_refuse && below(20) == 0 && ++refusals; }

static void *counted(void *pages) {
	mappings += pages != MAP_FAILED;
	return pages;
}

#define mmap(...) (is_refused() ? MAP_FAILED : counted(mmap(__VA_ARGS__)))
#define mremap(...) (is_refused() ? MAP_FAILED : mremap(__VA_ARGS__))
#define munmap(...) (mappings--, assert(munmap(__VA_ARGS__) == 0))
#define malloc(...) (is_refused() ? NULL : malloc(__VA_ARGS__))
#define realloc(...) (is_refused() ? NULL : realloc(__VA_ARGS__))
#include "../../callmem.c"

typedef struct {
	unsigned char *data, mark;
	size_t size;
} Slot;

static void check(const unsigned char *data, size_t size, unsigned char mark) {
	assert((uintptr_t)data % 16 == 0);
	assert(size == 0 || (data[0] == mark && memcmp(data, data + 1, size - 1) == 0));
}

static void change(Slot *slot) {
	check(slot->data, slot->size, slot->mark);
	if (below(3) == 0) {
		cutsnap_call_release(slot->data);
		*slot = (Slot){0};
		return;
	}

	size_t size = below((size_t)1 << below(23));
	long refusals_before = refusals;
	unsigned char *data = slot->data ? cutsnap_call_resize(slot->data, size)
	                                 : cutsnap_call_allocate_zeros(size);
	assert(!data == (refusals > refusals_before));
	if (!data) return;

	check(data, slot->data && slot->size < size ? slot->size : size, slot->mark);
	*slot = (Slot){data, below(256), size};
	memset(data, slot->mark, size);
}

static void *make_calls(void *first_seed) {
	enum { SLOTS = 600 };
	seed = (uintptr_t)first_seed;
	for (int round = 0; round < 4; round++) {
		Slot slots[SLOTS] = {0};
		for (int step = 0; step < 4000; step++) change(&slots[below(SLOTS)]);

		size_t in_regions = 0;
		for (Slot *slot = slots; slot < slots + SLOTS; slot++) {
			assert(!cutsnap_call_resize(slot->data, SIZE_MAX - below(64)));
			check(slot->data, slot->size, slot->mark);
			if (slot->data && ((Block *)slot->data - 1)->kind == IN_REGION) in_regions += slot->size;
			cutsnap_call_release(slot->data);
		}
		cutsnap_call_end();
		assert(mappings == 0 && call.from_malloc == 0);

		// The blocks have to fill more than one region, or this shows little.
		assert(in_regions > REGION);
	}
	return NULL;
}

static void *grow_row(size_t items) {
	void *row = NULL;
	for (size_t room = 32; room < 2 * items; room *= 2) row = cutsnap_call_resize(row, 48 * room + 32);
	return row;
}

// Takes blocks as the search does. Holes between them would let a call hold more than MaxMemory.
static void check_rows_lie_close(void) {
	enum { ROWS = 4000 };
	static void *kept[ROWS];
	size_t total = 0;
	for (int i = 0; i < ROWS; i += 2) {
		size_t items = 700 + below(300);
		void *starts = grow_row(items);
		kept[i] = cutsnap_call_allocate(8 * items);
		kept[i + 1] = grow_row(items);
		cutsnap_call_release(starts);
		total += 8 * items + 48 * 1024;
	}
	assert(mappings <= total / REGION + 1);

	for (int i = 0; i < ROWS; i++) cutsnap_call_release(kept[i]);
	cutsnap_call_end();
}

int main(void) {
	check_rows_lie_close();

	may_refuse = 1;
	pthread_t threads[3];
	for (uintptr_t i = 0; i < 3; i++) {
		assert(pthread_create(&threads[i], NULL, make_calls, (void *)(i + 1)) == 0);
	}
	for (int i = 0; i < 3; i++) pthread_join(threads[i], NULL);
}
