#!/bin/sh
# A proof that passes in this project can still fail in a caller's. Run this from the project's top.
exec sh test/as_dependency.sh --prove
