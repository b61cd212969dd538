#!/usr/bin/env python3
"""Plans large formulas in an optimized build, and checks their costs and their peak memory."""
import os
import subprocess
import sys
import tempfile

MOST_MEGABYTES = 130
WORST_COSTS = {
    "guard-chain": "at most 2000",
    "wide": "10000",
    "majority": "1000",
    "tangle": "at most 50",
}

with tempfile.TemporaryDirectory() as folder:
    program = os.path.join(folder, "plan")
    subprocess.run(["stet", "build", "bench/main.stet", "-o", program], check=True)
    for name, real_worst in WORST_COSTS.items():
        child = subprocess.Popen([program, name], stdout=subprocess.PIPE, text=True)
        expected, worst = child.stdout.read().splitlines()
        _, status, usage = os.wait4(child.pid, 0)
        megabytes = usage.ru_maxrss >> (20 if sys.platform == "darwin" else 10)
        print(f"{name}: expected {expected}, worst {worst}, {megabytes} MB")
        assert status == 0
        assert worst == real_worst
        assert megabytes <= MOST_MEGABYTES
