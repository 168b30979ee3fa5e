#!/bin/sh
# The widest bill that the limits allow: 100 shipments of 1,000 lines, each of another product.
# Like the scripts in test/, it needs PROGRAM, PORT, and an empty database in DATABASE_URL.
set -e
exec "$(dirname "$0")/../test/largest.py" 100 100000
