expect measure([0, 100, 231, 323], 140) == :shifted(23)
expect measure([0, 100, 188], 140) == :shifted(-12)
expect measure([0, 100, 200], 100) == :shifted(0)

// A chirp that's midway between two clicks belongs to the earlier one.
expect measure([0, 100, 250], 140) == :shifted(50)
expect measure([0, 100, 251], 140) == :shifted(-49)

// A nudge that's right on the click comes just after that click's chirp.
expect measure([0, 100], 100) == :quiet
expect measure([], 100) == :quiet
