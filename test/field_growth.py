#!/usr/bin/env python3
"""Does what growth.py does, on every shape with fields."""
import generate
import growth

growth.check(generate.WITH_FIELDS)
