#!/usr/bin/env python3
"""Runs the built program, $PROGRAM, under strace, and holds it to the preview that it printed.

Every read, write and sync of the array and its journal is counted, for a run and for dropping
its job. With --large, the files take gigabytes.
"""
import fractions
import math
import os
import re
import shutil
import subprocess
import sys

import npy

PROGRAM = os.environ["PROGRAM"]
UNITS = ["B", "KiB", "MiB", "GiB"]
CALL = re.compile(r"\d+ +(\w+)\((.*)\) += (-?\d+)")


def preview(job):
    text = subprocess.check_output([PROGRAM, "plan", *job], text=True)
    bounds = {}
    for name in ["reads", "writes"]:
        number, unit = re.search(rf"^{name} +at most (\S+) (\S+)$", text, re.M).groups()
        bounds[name] = fractions.Fraction(number) * 1024 ** UNITS.index(unit)
    bounds["syncs"] = int(re.search(r"with (\d+) syncs", text)[1])
    return bounds


def traced(command, job=()):
    """Counts every call on a file in this folder whose name says that it reads, writes or syncs."""
    subprocess.check_call(["strace", "-f", "-y", "-s0", "-o", "trace", PROGRAM, command, "a", *job],
                          stdout=subprocess.DEVNULL)
    spent = {"reads": 0, "writes": 0, "syncs": 0}
    folder = f"<{os.getcwd()}"
    with open("trace") as trace:
        for line in trace:
            if folder not in line:
                continue
            name, _, result = CALL.match(line).groups()
            assert name not in ["mmap", "copy_file_range", "sendfile", "splice"], line
            spent["reads"] += int(result) * ("read" in name)
            spent["writes"] += int(result) * ("write" in name)
            spent["syncs"] += "sync" in name
    return spent


def try_job(shape, cell, order, limits, npy_bytes=0):
    job = ["--order", order, *limits.split()]
    if not npy_bytes:
        job += ["--shape", shape, "--cell", str(cell)]
    size = cell * math.prod(map(int, shape.split(",")))
    with open("a", "wb") as file:
        if npy_bytes:
            file.write(npy.header(f"|V{cell}", False, map(int, shape.split(",")), npy_bytes))
        for at in range(0, size, 1 << 20):
            file.write(os.urandom(min(1 << 20, size - at)))

    # Dropping the job costs a few blocks, and one read of a file that has a mark to take off.
    subprocess.check_output([PROGRAM, "run", "a", *job, "--batches", "0"], text=True)
    spent = traced("forget")
    assert spent["reads"] <= 4096 + (size if npy_bytes else 0) and spent["writes"] <= 16384, (job, spent)
    assert spent["syncs"] <= 6 and not os.path.exists("a.transpose"), (job, spent)

    bounds, spent = preview(["a", *job] if npy_bytes else job), traced("run", job)
    for name, bound in bounds.items():
        assert 0 < spent[name] <= bound, (job, name, spent[name], float(bound))
    assert spent["reads"] >= size, job  # So the check's read of the whole array was seen.
    for name in ["a", "a.transpose", "trace"]:
        os.remove(name)
    print(shape, ", ".join(f"{float(spent[name] / bounds[name]):.0%} of its {name}" for name in bounds))


if not shutil.which("strace") or subprocess.call(["strace", "-o", os.devnull, "true"]) != 0:
    with open(os.environ.get("SKIP_FILE", "/dev/stderr"), "w") as reason:
        reason.write("strace can't be run here")
elif sys.argv[1:] == ["--large"]:
    try_job("20011,19997", 8, "1,0", "")
    try_job("8760,256,256", 8, "1,2,0", "--memory 64M --scratch 32M")
    try_job("8760,256,256", 8, "1,2,0", "", npy_bytes=65536)
else:
    try_job("3001,2999", 8, "1,0", "--memory 8M --scratch 4M")  # every kind of pass, and a spill
    try_job("365,120,181", 8, "1,2,0", "--memory 32M --scratch 1M")
    try_job("31,37,41,101", 8, "3,1,0,2", "--memory 6M")
    try_job("3,2,1000003", 8, "1,0,2", "--memory 6M")  # pages that are moved in lanes
    try_job("211,199", 4, "1,0", "--scratch 16K")  # long cycles, with a page parked in each batch
    try_job("1700,1000", 10, "1,0", "")  # one shuffle, whose bounds have almost no slack
    try_job("1,3000000,1", 8, "2,1,0", "")  # no pass at all
    try_job("3001,2999", 8, "1,0", "--memory 8M --scratch 4M", npy_bytes=128)
    try_job("2,3", 1, "1,0", "", npy_bytes=65536)  # The header is nearly all of the cost.
    try_job("2,3", 1, "0,1", "", npy_bytes=65536)
