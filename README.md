# situations

A Stet package that counts which declared situations a test run exercised, and condenses what it
missed into a few readable holes.
