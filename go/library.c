// cgo only compiles the C files that are in the package's own folder.
#include "lib/captions_rt.c"
#include "lib/captions_try.c"
