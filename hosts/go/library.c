#include "lib/holdrouter_rt.c"
#include "lib/holdrouter_try.c"
