// Counts which declared situations, combinations and sequences a test run exercised, and condenses
// everything that it missed into a few readable holes.

pub module
