#!/bin/sh
# The rules are proved and tested natively, but the page runs them as JavaScript, where Stet 56 gets
# at least one comparison wrong (see README.md). So this runs all of their tests again, as that.
exec stet test --js site/src/rules
