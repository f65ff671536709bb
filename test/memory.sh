#!/bin/sh
# The program is started from this small shell, so that it doesn't inherit a large peak of memory.
set -e
stet build test/memory/main.stet -o tmp/memory
STET_CORES=4 tmp/memory
echo passed
