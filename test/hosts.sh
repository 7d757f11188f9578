#!/bin/sh
# Builds the library as a hypervisor would, and runs its C callers. It runs in the package's folder.
set -eu

flags="-O2 -Wall -Wextra -Werror -iquote dist/c"

# Only a release says in the header which claims were proved, and it's what a host links.
stet release deadlines.stet --lib c --freestanding -o dist/c
if grep -A 3 'not proved' dist/c/deadlines.h; then
  echo "The header tells its readers that those claims aren't proved."
  exit 1
fi

# Each export that can change a clock has to claim that time never runs backwards. This stands in
# for a `claim every method`, which a header always lists as not proved.
awk -v RS= '/[(]deadlines_HostClock [*]self|, deadlines_HostClock [*]/ {
  if (index($0, "elapsed >= old")) claimed++; else { print; unclaimed++ }
} END { exit unclaimed || !claimed }' dist/c/deadlines.h || {
  echo "An export may turn the clock back."
  exit 1
}

# A hypervisor is compiled without the vector registers, since they still hold a guest's values.
hypervisor_flags="-ffreestanding -mgeneral-regs-only -include hosts/c/no_sse.h"
cc $flags $hypervisor_flags -c dist/c/deadlines_rt.c -o dist/deadlines_rt.o

# The library must link without an allocator, or anything else from the C library but these.
cc -r -nostdlib dist/deadlines_rt.o -Wl,--whole-archive dist/c/libdeadlines.a -o dist/deadlines.o
nm -u dist/deadlines.o > dist/undefined.txt
if grep -Ev ' (memmove|memset|memcmp|_GLOBAL_OFFSET_TABLE_)$' dist/undefined.txt; then
  echo "The library needs those symbols, which a hypervisor may not have."
  exit 1
fi

# Nor may its own code, which those flags don't reach, use one of x86-64's vector or float registers.
objdump -d dist/deadlines.o > dist/deadlines.s
if grep -E '%([xyz]?mm[0-9]|st)' dist/deadlines.s; then
  echo "Those instructions would overwrite a guest's registers."
  exit 1
fi

# A constructor chooses the code for this processor. A hypervisor may not run constructors, and then
# it gets the code for the oldest processors, so that's tested too.
objcopy -R '.init_array*' dist/deadlines.o dist/deadlines_oldest.o

# The tests call every export, so this covers the header's inline functions too.
for name in tests random_tests thread_tests trap_tests; do
  for library in deadlines deadlines_oldest; do
    cc $flags $hypervisor_flags hosts/c/$name.c dist/$library.o -pthread -o dist/$name
    dist/$name
  done
done

cc $flags hosts/c/demo.c dist/deadlines.o -o dist/demo
dist/demo > dist/demo.txt
diff hosts/c/demo.expected dist/demo.txt

cc $flags hosts/c/demo_tests.c dist/deadlines.o -o dist/demo_tests
dist/demo_tests > /dev/null

# README.md's example is example.c, and its commands build it and print what it shows.
readme_block() { sed -n "/^\`\`\`$1\$/,/^\`\`\`\$/p" README.md | sed '1d;$d'; }
readme_block c | diff - hosts/c/example.c
cc $flags -fsyntax-only hosts/c/example.c
rm -f dist/example
sh -ec "$(readme_block sh)" > /dev/null
dist/example > dist/example.txt
readme_block text | diff - dist/example.txt
