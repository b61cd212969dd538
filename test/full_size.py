#!/usr/bin/env python3
"""Plans large formulas in an optimized build, and checks their costs, time and peak memory."""
import math
import os
import resource
import subprocess
import sys
import tempfile

MOST_MEGABYTES = 130
MOST_SECONDS = 60


def limit_time():
    resource.setrlimit(resource.RLIMIT_CPU, (MOST_SECONDS, MOST_SECONDS))


def plan(program, name, answers="true false"):
    """Returns the printed costs. `answers` are for every test passing, and every test failing."""
    child = subprocess.Popen([program, name], stdout=subprocess.PIPE, text=True, preexec_fn=limit_time)
    printed = child.stdout.read()
    _, status, usage = os.wait4(child.pid, 0)
    seconds = usage.ru_utime + usage.ru_stime
    assert status == 0, f"{name} ended with status {status} after {seconds:.0f} s"
    expected, worst, answered = printed.splitlines()
    assert answered == answers
    megabytes = usage.ru_maxrss >> (20 if sys.platform == "darwin" else 10)
    print(f"{name}: expected {expected}, worst {worst}, {megabytes} MB, {seconds:.0f} s")
    assert megabytes <= MOST_MEGABYTES
    return expected, worst


def sampled(cost):
    word, amount = cost.split()
    assert word == "about"
    return float(amount)


with tempfile.TemporaryDirectory() as folder:
    program = os.path.join(folder, "plan")
    subprocess.run(["stet", "build", "bench/main.stet", "-o", program], check=True)

    expected, worst = plan(program, "guard-chain")
    assert math.isclose(sampled(expected), sum(0.99**n for n in range(2000)), rel_tol=0.005)
    assert worst == "at most 2000"

    assert plan(program, "wide") == ("2", "10000")

    # One more coin is tossed after each tally that leaves the answer open.
    real = sum(math.comb(yes + no, no) / 2 ** (yes + no) for yes in range(500) for no in range(501))
    expected, worst = plan(program, "majority")
    assert math.isclose(float(expected), real) and worst == "1000"

    # A majority of 5,000 coins takes 4,944 tosses on average, and passes half of the time.
    expected, worst = plan(program, "nested-majority")
    assert math.isclose(sampled(expected), 4944 + 50, rel_tol=0.02) and worst == "at most 5100"

    # A second process samples the same runs.
    expected, worst = plan(program, "tangle")
    assert 6 <= sampled(expected) <= 50 and worst == "at most 50"
    assert plan(program, "tangle") == (expected, worst)

    # Nots, and guards that have to fail, fit in the same time and memory.
    expected, worst = plan(program, "failing-guard-chain", "false true")
    assert math.isclose(sampled(expected), sum(0.99**n for n in range(2000)), rel_tol=0.005)
    assert worst == "at most 2000"

    assert plan(program, "wide-nots", "false true") == ("2", "10000")

    expected, worst = plan(program, "tangle-with-nots", "false false")
    assert 6 <= sampled(expected) <= 50 and worst == "at most 50"
