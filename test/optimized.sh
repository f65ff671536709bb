#!/bin/sh
# Tests run on one core and a lane at a time. This runs the threads and vector code that callers get.
set -e
stet build test/large.stet -o tmp/large_optimized
tmp/large_optimized
stet build test/generated.stet -o tmp/generated_optimized
STET_CORES=4 tmp/generated_optimized 100 600
STET_CORES=4 tmp/generated_optimized 100 200 --scaled
