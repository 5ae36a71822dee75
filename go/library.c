#include "lib/testclock_rt.c"
#include "lib/testclock_try.c"
