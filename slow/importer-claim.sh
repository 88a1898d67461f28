#!/bin/sh
# Also releases a user's program whose own claim rests on the package's. Run it from the project's top.
exec test/importers.sh --with-claim
