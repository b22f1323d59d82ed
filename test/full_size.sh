#!/bin/sh
# The benchmark fails if the built vector code differs from the plain version on any pixel.
set -e
"$PROGRAM" stills
