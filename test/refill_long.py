#!/usr/bin/env python3
"""Empties a shard that's full of articles nearly as long as a line may be, and fills it again."""
from refill import check_refill, evenly_drawn

check_refill("64M", evenly_drawn(8000, 30_000), shares=[1], editors=1)
