#include "lib/bundler_rt.c"
#include "lib/bundler_try.c"
