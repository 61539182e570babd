#!/bin/sh
# Checks that engine/kinds.stet is what its generator prints.
set -e
cd "$(dirname "$0")/.."
python3 engine/make_kinds.py | diff - engine/kinds.stet
