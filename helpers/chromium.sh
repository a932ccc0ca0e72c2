#!/bin/sh
# Starts $REAL_CHROME with its network service in its main process, for test/play.sh.
#
# Stet's script kills only the main process, and then removes the profile. A network process would
# outlive that and save a file there, and the removal would sometimes fail with ENOTEMPTY.
exec "$REAL_CHROME" --enable-features=NetworkServiceInProcess2 "$@"
