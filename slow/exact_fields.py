#!/usr/bin/env python3
"""Does what test/exact.py does, on 600,000 facts with 10,000 field names. fixpoint.py takes
minutes over that."""
import sys
from pathlib import Path

sys.path.insert(0, str(Path(__file__).parent.parent / "test"))
import exact
import generate

exact.check(generate.SHAPES["field_modules"], 600_000)
