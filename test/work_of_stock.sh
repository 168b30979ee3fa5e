#!/bin/sh
# A part of work.py, which would take over a minute as one script.
exec "$(dirname "$0")/work.py" stock
