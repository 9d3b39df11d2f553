#!/bin/sh
# An ordinary process that knows nothing of the daemon, and so misses every deadline.
exec sleep 86400
