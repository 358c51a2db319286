# Overhead Paint Line
A TCP server that plays a paint line, so that scheduling software can feel the cost of a color change.
