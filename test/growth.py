#!/usr/bin/env python3
"""On every shape without fields, the built program's cost has to keep in step with the facts."""
from functools import partial

import generate
import scaling

plain = {name: shape for name, shape in generate.SHAPES.items() if name not in generate.WITH_FIELDS}
scaling.check(plain | {f"{n} layers": partial(generate.layers, depth=n) for n in [2, 4, 7, 15]})
