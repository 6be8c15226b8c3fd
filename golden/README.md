index-1/ is an index in format 1, as the build of commit 7f3bfdd wrote it. src/golden.tests checks
that today's build still reads it. **Never write it again with a later build**, since its age is the
test. A new format gets a new header and a new folder here.

make-index-1.sh shows what went into it.
