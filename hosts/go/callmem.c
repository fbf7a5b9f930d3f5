// A large block has a mapping of its own. A call's first few MiB of other blocks come from malloc,
// so that an ordinary film needn't ask the system for pages each time. The rest are cut from
// regions, each of which is unmapped once it's empty.

#define _GNU_SOURCE // For mremap.
#include "callmem.h"

#include <stdint.h>
#include <stdlib.h>
#include <string.h>

#ifdef _WIN32
#include <windows.h>

static void *map(size_t size) {
	return VirtualAlloc(NULL, size, MEM_RESERVE | MEM_COMMIT, PAGE_READWRITE);
}

static void unmap(void *pages, size_t size) { VirtualFree(pages, 0, MEM_RELEASE); }

static void discard(void *pages, size_t size) {
	VirtualAlloc(pages, size, MEM_RESET, PAGE_READWRITE);
}
#else
#include <sys/mman.h>

static void *map(size_t size) {
	void *pages = mmap(NULL, size, PROT_READ | PROT_WRITE, MAP_PRIVATE | MAP_ANON, -1, 0);
	return pages == MAP_FAILED ? NULL : pages;
}

static void unmap(void *pages, size_t size) { munmap(pages, size); }
static void discard(void *pages, size_t size) { madvise(pages, size, MADV_DONTNEED); }
#endif

enum {
	MAX_PAGE = 64 << 10, // A multiple of the system's size of page.
	LARGE = 1 << 20,
	MOST_FROM_MALLOC = 4 << 20,
	REGION_BITS = 23,
	REGION = 1 << REGION_BITS,
};

enum kind { FROM_MALLOC, MAPPED, IN_REGION, HOLE };

// This comes just before a block's data. The blocks in a region lie end to end, with no two holes
// in a row, and a header with no data ends it.
typedef struct {
	_Alignas(16) size_t size; // With this header.
	uint32_t size_before;     // That of the block before it in its region, or 0.
	enum kind kind;
} Block;

// A free block in a region. `link` is the pointer that points to it.
typedef struct Hole {
	Block block;
	struct Hole *next, **link;
} Hole;

static _Thread_local struct {
	size_t from_malloc;
	Hole *holes[REGION_BITS]; // By the highest bit of their size.
	Block *spare;             // An empty region, so that each group needn't map one afresh.
} call;

static Block *at(Block *block, ptrdiff_t offset) { return (Block *)((char *)block + offset); }

static int highest_bit(uint32_t size) { return 31 - __builtin_clz(size); }

static size_t round_down(size_t n, size_t step) { return n / step * step; }
static size_t round_up(size_t n, size_t step) { return round_down(n + step - 1, step); }

static void set_size(Block *block, size_t size) {
	block->size = size;
	at(block, size)->size_before = size;
}

static void add_hole(Block *block, size_t size) {
	set_size(block, size);
	block->kind = HOLE;

	Hole *hole = (Hole *)block;
	hole->link = &call.holes[highest_bit(size)];
	hole->next = *hole->link;
	if (hole->next) hole->next->link = &hole->next;
	*hole->link = hole;
}

static void remove_hole(Block *block) {
	Hole *hole = (Hole *)block;
	*hole->link = hole->next;
	if (hole->next) hole->next->link = hole->link;
}

// Returns a free block of at least this size, which is in no list.
static Block *find_room(size_t size) {
	for (int bit = highest_bit(size); bit < REGION_BITS; bit++) {
		Block *block = (Block *)call.holes[bit];
		if (block && block->size >= size) {
			remove_hole(block);
			return block;
		}
	}

	Block *region = call.spare ? call.spare : map(REGION);
	if (!region) return NULL;
	call.spare = NULL;
	*at(region, REGION - sizeof(Block)) = (Block){.kind = IN_REGION};
	set_size(region, REGION - sizeof(Block));
	return region;
}

static void return_to_region(Block *block) {
	size_t size = block->size;
	Block *next = at(block, size), *previous = at(block, -(ptrdiff_t)block->size_before);
	if (next->kind == HOLE) {
		remove_hole(next);
		size += next->size;
	}
	if (previous != block && previous->kind == HOLE) {
		remove_hole(previous);
		size += previous->size;
		block = previous;
	}

	if (size < REGION - sizeof(Block)) {
		add_hole(block, size);
	} else if (call.spare) {
		unmap(block, REGION);
	} else {
		call.spare = block;
	}
}

// Keeps this much of a block in a region, and returns its data.
static void *cut_to(Block *block, size_t size) {
	block->kind = IN_REGION;
	size_t rest = block->size - size;
	if (rest >= sizeof(Hole)) {
		set_size(block, size);
		set_size(at(block, size), rest);
		return_to_region(at(block, size));
	}
	return block + 1;
}

// Gives back the spare region, and the whole pages inside holes. A few blocks can keep many regions
// mapped after a large group, and a large block can't use that room.
static void give_back_unused(void) {
	if (call.spare) unmap(call.spare, REGION);
	call.spare = NULL;

	for (int bit = highest_bit(MAX_PAGE); bit < REGION_BITS; bit++) {
		for (Hole *hole = call.holes[bit]; hole; hole = hole->next) {
			uintptr_t first = round_up((uintptr_t)(hole + 1), MAX_PAGE);
			uintptr_t end = round_down((uintptr_t)hole + hole->block.size, MAX_PAGE);
			if (first < end) discard((void *)first, end - first);
		}
	}
}

// Returns the size of a block with room for this much data. If that overflows, it returns a size
// that no system would map.
static size_t block_size(size_t data_size) {
	if (data_size > SIZE_MAX - 2 * sizeof(Block)) return SIZE_MAX;

	// The data is padded to keep the next header aligned, and a free block has to hold a Hole.
	size_t size = sizeof(Block) + round_up(data_size, sizeof(Block));
	return size < sizeof(Hole) ? sizeof(Hole) : size;
}

// Writes the header of a block that isn't in a region, and returns its data.
static void *label(Block *block, size_t size, enum kind kind) {
	if (!block) return NULL;
	*block = (Block){.size = size, .kind = kind};
	if (kind == FROM_MALLOC) call.from_malloc += size;
	return block + 1;
}

static int suits_malloc(size_t size) {
	return size < LARGE && call.from_malloc + size <= MOST_FROM_MALLOC;
}

void *cutsnap_call_allocate(size_t data_size) {
	size_t size = block_size(data_size);
	if (size >= LARGE) {
		give_back_unused();
		return label(map(size), size, MAPPED);
	}
	if (suits_malloc(size)) return label(malloc(size), size, FROM_MALLOC);

	Block *block = find_room(size);
	return block ? cut_to(block, size) : NULL;
}

void *cutsnap_call_allocate_zeros(size_t size) {
	void *data = cutsnap_call_allocate(size);
	return data ? memset(data, 0, size) : NULL;
}

// Resizes a block that's from malloc and still suits it.
static void *resize_by_malloc(Block *block, size_t size) {
	size_t old_size = block->size;
	block = realloc(block, size);
	if (block) call.from_malloc -= old_size;
	return label(block, size, FROM_MALLOC);
}

// Returns whether a block in a region can have this size where it lies. If the hole after it is
// large enough, it takes that in.
static int make_room_in_place(Block *block, size_t size) {
	Block *next = at(block, block->size);
	if (next->kind == HOLE && size <= block->size + next->size) {
		remove_hole(next);
		set_size(block, block->size + next->size);
	}
	return size <= block->size;
}

// Copies a block's data to a new block, and releases the old one unless that fails.
static void *move_to_new_block(Block *block, size_t data_size) {
	void *moved = cutsnap_call_allocate(data_size);
	if (!moved) return NULL;
	size_t old_data_size = block->size - sizeof(Block);
	memcpy(moved, block + 1, data_size < old_data_size ? data_size : old_data_size);
	cutsnap_call_release(block + 1);
	return moved;
}

void *cutsnap_call_resize(void *data, size_t data_size) {
	if (!data) return cutsnap_call_allocate(data_size);
	Block *block = (Block *)data - 1;
	size_t size = block_size(data_size);

	// malloc may be able to resize its own block without a copy.
	if (block->kind == FROM_MALLOC && suits_malloc(size)) return resize_by_malloc(block, size);

	// A row that moved each time it grew would leave a hole that's just too small for the next.
	if (block->kind == IN_REGION && size < LARGE && make_room_in_place(block, size)) {
		return cut_to(block, size);
	}

#ifdef __linux__
	// Linux can move a mapping's pages without copying them, so a large block is never held twice.
	if (block->kind == MAPPED && size >= LARGE) {
		block = mremap(block, block->size, size, MREMAP_MAYMOVE);
		return block == MAP_FAILED ? NULL : label(block, size, MAPPED);
	}
#endif

	// Otherwise its new size calls for another kind of block, or it can't grow where it is.
	return move_to_new_block(block, data_size);
}

void cutsnap_call_release(void *data) {
	if (!data) return;
	Block *block = (Block *)data - 1;
	if (block->kind == FROM_MALLOC) {
		call.from_malloc -= block->size;
		free(block);
	} else if (block->kind == MAPPED) {
		unmap(block, block->size);
	} else {
		return_to_region(block);
	}
}

void cutsnap_call_end(void) { give_back_unused(); }
