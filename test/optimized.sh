#!/bin/sh
# Repeats the comparisons with the model on an optimized build, which is the one that callers get.
# Unlike the benchmarks, they reach every kind of op and every fault.
set -e
cd "$(dirname "$0")/.."
stet test tests --optimized
