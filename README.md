# Imagery orders by tile

An HTTP service on Postgres that fills customers' orders for areas from each night's satellite scenes.
