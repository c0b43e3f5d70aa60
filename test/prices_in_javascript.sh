#!/bin/sh
# Players get their prices from the page's JavaScript, and the other tests work them out natively.
exec stet test --js site/src/fate.tests
