// The laws, which are the promises that span several calls. A promise about one call is a claim on
// that function. This file is only here so that the laws get proved, and users can't import it.

import ./laws/answer_laws
import ./laws/blame_laws
import ./laws/clock_laws
import ./laws/crash_laws
import ./laws/removal_laws
import ./laws/repeat_laws
import ./laws/text_laws
