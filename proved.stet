// The laws about several peers or several calls, a file for each subject. They're only here for
// their proofs.

import ./laws/conservation
import ./laws/delivery
import ./laws/departure
import ./laws/forgetting
import ./laws/outage
import ./laws/recovery
import ./laws/settling
import ./laws/stale
