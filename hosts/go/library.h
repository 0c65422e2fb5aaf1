#include "lib/newhire.h"

// That header defines these types as macros too, which confuses cgo.
#undef newhire_Text
#undef newhire_TextList
#undef newhire_IntList
#undef newhire_WeekdayList
