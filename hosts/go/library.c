#include "lib/cropquestion_rt.c"
#include "lib/cropquestion_try.c"
