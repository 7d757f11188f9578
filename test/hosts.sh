#!/bin/sh
# Builds the library as a hypervisor would, and runs its C callers. It runs in the package's folder.
set -eu

flags="-O2 -Wall -Wextra -Werror -iquote dist/c"
stet build deadlines.stet --lib c --freestanding -o dist/c
cc -O2 -ffreestanding -c dist/c/deadlines_rt.c -o dist/deadlines_rt.o

# The library must link without an allocator, or anything else from the C library but these.
cc -r -nostdlib dist/deadlines_rt.o -Wl,--whole-archive dist/c/libdeadlines.a -o dist/deadlines.o
nm -u dist/deadlines.o > dist/undefined.txt
if grep -Ev ' (memmove|memset|memcmp|_GLOBAL_OFFSET_TABLE_)$' dist/undefined.txt; then
  echo "The library needs those symbols, which a hypervisor may not have."
  exit 1
fi

cc $flags hosts/c/tests.c dist/deadlines.o -o dist/tests
dist/tests

cc $flags hosts/c/demo.c dist/deadlines.o -o dist/demo
dist/demo > dist/demo.txt
diff hosts/c/demo.expected dist/demo.txt
