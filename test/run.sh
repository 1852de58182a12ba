#!/bin/sh
# Tries the built program, $PROGRAM.
set -eu

"$PROGRAM" --help | grep -q usage
