// Has the prover check the package's modules together, so that genlog.stet's limits on who may
// write, apply and forget cover them all.

import ./genlog
import ./simulated
