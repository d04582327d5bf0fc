#!/usr/bin/env python3
"""Times and checks $PROGRAM on ten million listings. Making and checking them takes minutes."""
import os
import sys
import tempfile

sys.path.insert(0, os.path.join(os.path.dirname(os.path.abspath(__file__)), "..", "test"))
import checks

os.environ["PROGRAM"] = os.path.abspath(os.environ["PROGRAM"])
with tempfile.TemporaryDirectory() as folder:
    os.chdir(folder)
    checks.check_shops(10_000_000)
