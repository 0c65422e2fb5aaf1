#include "lib/newhire_rt.c"
#include "lib/newhire_try.c"
