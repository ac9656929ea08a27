#!/usr/bin/env python3
"""Runs README.md's example as it's shown, with the built program, $PROGRAM, as tmp/main."""
import json
import re
import subprocess
from pathlib import Path

readme = (Path(__file__).resolve().parent.parent / "README.md").read_text()
example = "".join(re.findall(r"^```sh\n(.*?)^```", readme, re.MULTILINE | re.DOTALL))
prelude = """
stet() { mkdir tmp && cp "$PROGRAM" tmp/main; }
trap 'kill $! 2> /dev/null || true' EXIT
"""
output = subprocess.check_output(["sh", "-ec", prelude + example], text=True, timeout=60)

replies = [json.loads(line) for line in output.splitlines() if line.startswith("{")]
*together, accepted, collected = replies
assert [receipt["purged"] for receipt in together] == ["/acme/css/"] * 3, output
assert (accepted["type"], collected["type"]) == ("accepted", "receipt"), output
assert (collected["request"], collected["purged"]) == (accepted["request"], "/acme/logo.png"), output
