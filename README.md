# Zoning hearing server
A TCP line server that runs a zoning board's motions, amendments and roll calls.
