#include <stdlib.h>
#include "lib/testclock.h"

// The header also defines these types as macros, which cgo can't follow across files.
#undef testclock_EventList
#undef testclock_IntList
#undef testclock_PlanList
#undef testclock_Text
