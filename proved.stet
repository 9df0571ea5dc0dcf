// The laws about several peers or several calls, a file for each subject. They're only here for
// their proofs.

import ./src/laws/conservation
import ./src/laws/delivery
import ./src/laws/departure
import ./src/laws/forgetting
import ./src/laws/outage
import ./src/laws/recovery
import ./src/laws/settling
import ./src/laws/stale
