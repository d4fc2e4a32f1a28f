// Lets a test make allocations fail. main.cpp has the allocators that read these.
#pragma once

#include <cstddef>

// Set to a number of allocations, after which the library's next ones fail.
inline long allocations_left = -1;

// The bytes that the library has asked for on this thread.
inline thread_local size_t bytes_asked_for = 0;

// Set to a number of calls of `new`, after which the next one throws.
inline thread_local long news_left = -1;
