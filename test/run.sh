#!/bin/sh
# Checks that the built program starts.
set -eu

"$PROGRAM" --help | grep -q usage
