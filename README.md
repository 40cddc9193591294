# Districts That Changed Shape

An HTTP service on Postgres that follows districts through splits, mergers and transfers, so that
counts from different years can be compared on one map.
