# Over, Under, Hold

A TCP server for the game that SPEC.md describes.
