# App Pieces for Test Devices

An HTTP service that stores an app build as separate pieces, and gives each lab device just the ones
that fit its hardware and languages.
