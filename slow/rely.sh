#!/bin/sh
# Proves all the package's claims in a user's project. That takes over a minute.
exec sh test/rely.sh all
