#include "lib/cutsnap_rt.c"
#include "lib/cutsnap_try.c"
