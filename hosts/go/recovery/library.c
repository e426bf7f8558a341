// Has cgo compile the C that comes with the built library.
#include "lib/recovery_rt.c"
#include "lib/recovery_try.c"
