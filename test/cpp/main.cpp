// Runs every TEST, with allocators that a test can make fail.
#include <cstring>

#include "scarce_memory.hpp"
#include "support.hpp"

static bool has_memory(size_t size) {
  bytes_asked_for += size;
  return allocations_left < 0 || (allocations_left > 0 && allocations_left--);
}

static const baked_Allocator scarce_allocator{
    .allocate = [](size_t size) { return has_memory(size) ? std::malloc(size) : nullptr; },
    .allocate_zeros = [](size_t size) { return has_memory(size) ? std::calloc(1, size) : nullptr; },
    .resize = [](void* old, size_t size) { return has_memory(size) ? std::realloc(old, size) : nullptr; },
    .release = std::free,
};

void* operator new(size_t size) {
  if (news_left >= 0 && news_left-- == 0) throw std::bad_alloc();
  return std::malloc(size);
}
// If these are inlined, gcc warns that `free` doesn't match `new`.
[[gnu::noinline]] void operator delete(void* memory) noexcept { std::free(memory); }
[[gnu::noinline]] void operator delete(void* memory, size_t size) noexcept {
  if (memory) explicit_bzero(memory, size);  // The sanitizer doesn't see the library's own reads.
  std::free(memory);
}

int main() {
  baked_use_allocator(&scarce_allocator);
  for (const Test& test : all_tests) {
    std::fprintf(stderr, "%s\n", test.name);  // So a sanitizer's report follows its test's name.
    test.run();
  }
}
