// Nothing in the package may panic, including any call that's added later. If this line were in
// subtotals.stet, `stet add` would prove the whole package again for each importer.
must not panic

import ../subtotals
