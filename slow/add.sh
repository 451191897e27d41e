#!/bin/sh
# Does all that test/add.sh does, and has a new project prove the package's own claims too. Run it
# from the project's top.
exec sh test/add.sh --prove-deps
