index-1/ is an index in format 1, as the build of commit 7f3bfdd wrote it, and index-2/ is one in
format 2, from commit 501961a. index-3/ and index-4/ have dates, and are from commit d85760b.
src/golden.tests checks that today's build still reads them. **Never write one again with a later
build**, since its age is the test. A new format gets a new header and a new folder here.

The scripts here show what went into them.
