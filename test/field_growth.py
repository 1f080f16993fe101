#!/usr/bin/env python3
"""On every shape with fields, the built program's cost has to keep in step with the facts. This is
apart from growth.py only so that the two run side by side, since together they take about a minute."""
import generate
import scaling

scaling.check(generate.WITH_FIELDS)
