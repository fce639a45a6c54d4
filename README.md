# Guide Star Picker

A UDP server that picks stars which a telescope's guiding arm can reach throughout an exposure,
without shadowing the object being studied.
