# Every Order of Keystrokes

Runs a few operators' console scripts in different interleavings against a test exchange, and reports the outcomes that no one-at-a-time run produces.
