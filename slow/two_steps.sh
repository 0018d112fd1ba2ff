#!/bin/sh
# Takes $PROGRAM through two steps at three requests a second, which needs about 12 minutes.
set -e
python3 "$(dirname "$0")/../test/network.py" 2 3
