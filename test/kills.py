#!/usr/bin/env python3
"""Kills the built program, $PROGRAM, again and again as it reorders real files.

Each cell holds its own number. Cells are read back while the job runs and after each kill, and
the memory and the journal are watched throughout. With --large, the files take gigabytes.
"""
import array
import fcntl
import itertools
import math
import os
import random
import subprocess
import sys
import time

import npy
from arguments import commas

PROGRAM = os.environ["PROGRAM"]
MIB = 1 << 20
rng = random.Random(1)


def strides(shape):
    return [math.prod(shape[axis + 1:]) for axis in range(len(shape))]


def rows(shape, order):
    """The rows of the array with its axes in this order, as bytes."""
    *outer, (length, step) = [(shape[axis], strides(shape)[axis]) for axis in order]
    for starts in itertools.product(*[range(0, n * stride, stride) for n, stride in outer]):
        first = sum(starts)
        yield array.array("Q", range(first, first + length * step, step)).tobytes()


def check_cells(shape, options):
    indexes = [[rng.randrange(length) for length in shape] for _ in range(50)]
    indexes += [[0] * len(shape), [length - 1 for length in shape]]
    command = [PROGRAM, "get", "a", *options, *map(commas, indexes)]
    lines = subprocess.check_output(command, text=True).split()
    seen = [int.from_bytes(bytes.fromhex(line), sys.byteorder) for line in lines]
    assert seen == [sum(map(int.__mul__, index, strides(shape))) for index in indexes], shape


def scratch_used():
    for name in ["a.transpose-draft", "a.transpose"]:
        try:
            return os.path.getsize(name)
        except FileNotFoundError:
            pass
    return 0


def peak_memory(process):
    with open(f"/proc/{process.pid}/status") as status:
        peaks = [int(line.split()[1]) * 1024 for line in status if line.startswith("VmHWM")]
    return max(peaks, default=0)  # A process that has just ended has none.


def expect_stray_write_refused(command, start):
    """Changes one bit of the file from `start` on, and then changes it back."""
    with open("a", "r+b", buffering=0) as file:
        at = rng.randrange(start, os.path.getsize("a"))
        [byte] = os.pread(file.fileno(), 1, at)
        for written, exit_code in [(byte ^ 1, 4), (byte, 0)]:
            os.pwrite(file.fileno(), bytes([written]), at)
            assert subprocess.run(command, capture_output=True).returncode == exit_code, at


def try_job(shape, order, memory, scratch, header_bytes=0, npy_bytes=0, is_fortran=False):
    old_header = new_header = rng.randbytes(header_bytes)
    options = ["--shape", commas(shape), "--cell", "8", "--header", str(header_bytes)]
    if npy_bytes:
        old_header = npy.header("=u8", is_fortran, shape, npy_bytes)
        new_header = npy.header("=u8", False, [shape[axis] for axis in order], npy_bytes)
        options = []

    with open("a", "wb") as file:
        file.write(old_header)
        file.writelines(rows(shape, range(len(shape))[::-1 if is_fortran else 1]))

    command = [PROGRAM, "run", "a", *options, "--order", commas(order),
               "--memory", str(memory), "--scratch", str(scratch)]

    # A job that's dropped leaves no trace in the one that follows.
    subprocess.check_call([*command, "--batches", "0"], stdout=subprocess.DEVNULL)
    subprocess.check_call([PROGRAM, "forget", "a"])
    with open("a", "rb") as file:
        assert file.read(len(old_header)) == old_header and scratch_used() == 0, shape

    kills, peak, exit_code = 0, 0, None
    while exit_code is None:
        # The runs get longer, so the job finishes on a slow machine too.
        deadline = time.monotonic() + rng.uniform(0, 0.004) * (kills + 1) ** 1.2
        with subprocess.Popen(command, stdout=subprocess.DEVNULL) as process:
            try:
                while process.poll() is None and time.monotonic() < deadline:
                    check_cells(shape, options)
                    peak = max(peak, peak_memory(process))
                    assert scratch_used() <= scratch
                    assert os.path.getsize("a") == len(old_header) + 8 * math.prod(shape)
                exit_code = process.poll()
            finally:
                process.kill()
        kills += exit_code is None
        check_cells(shape, options)

    assert exit_code == 0 and kills > 0 and 0 < peak <= memory, (exit_code, kills, peak)
    with open("a", "rb") as file:
        assert file.read(len(new_header)) == new_header, shape
        assert all(file.read(len(row)) == row for row in rows(shape, order)), shape
    expect_stray_write_refused(command, header_bytes)
    subprocess.check_call([PROGRAM, "forget", "a"])
    assert not [name for name in os.listdir() if name.startswith("a.")]
    os.remove("a")
    print(f"{commas(shape)}: {kills} kills, and {peak / MIB:.1f} of {memory / MIB:.0f} MiB of memory")


def try_intrusion(intrude, exit_code, message):
    """Holds up a run as a reader would, and calls `intrude` on its file meanwhile."""
    with open("a", "wb") as file:
        file.write(rng.randbytes(3001 * 2999))

    command = [PROGRAM, "run", "a", *"--shape 3001,2999 --cell 1 --order 1,0 --scratch 256K".split()]
    with subprocess.Popen(command, stdout=subprocess.PIPE, stderr=subprocess.STDOUT) as process:
        while process.poll() is None and not os.path.exists("a.transpose"):
            time.sleep(0.001)
        with open("a.transpose") as journal, open("a", "r+b") as file:
            fcntl.flock(journal, fcntl.LOCK_SH)
            intrude(file.fileno())
        output = process.communicate()[0].decode()

    assert process.returncode == exit_code and output.endswith(message), output
    assert subprocess.run(command, capture_output=True).returncode == (4 if exit_code else 0)
    for name in ["a", "a.transpose"]:
        os.remove(name)


if sys.argv[1:] == ["--large"]:
    try_job([20011, 19997], [1, 0], 256 * MIB, 128 * MIB)
    try_job([8760, 256, 256], [1, 2, 0], 64 * MIB, 32 * MIB)
    try_job([8760, 256, 256], [1, 2, 0], 64 * MIB, 32 * MIB, npy_bytes=65536)
else:
    try_job([3001, 2999], [1, 0], 8 * MIB, 4 * MIB)
    try_job([2999, 3001], [1, 0], 32 * MIB, 32 * MIB)  # There's no room here for a third buffer.
    try_job([365, 120, 181], [1, 2, 0], 32 * MIB, 1 * MIB)
    try_job([31, 37, 41, 101], [3, 1, 0, 2], 5 * MIB, 8 * MIB)
    try_job([3, 2, 1000003], [1, 0, 2], 6 * MIB, 8 * MIB)
    try_job([509, 503], [1, 0], 5 * MIB, 16384)
    try_job([1009, 997], [1, 0], 5 * MIB, 1 * MIB, header_bytes=6 * MIB + 1)
    try_job([1009, 997], [1, 0], 4 * MIB + 128 * 1024, 1 * MIB, npy_bytes=65536)
    try_job([101, 97, 103], [0, 2, 1], 5 * MIB, 256 * 1024, npy_bytes=128, is_fortran=True)

    try_intrusion(os.utime, 0, "state    finished\n")
    try_intrusion(lambda file: os.pwrite(file, b"0123456789", 4_000_000), 1, "its cells may be wrong\n")

    # A new job looks through its folder, whose names take more than its memory.
    for number in range(30_000):
        open(f"{number:0240}", "w").close()
    try_job([509, 503], [1, 0], 5 * MIB, 16384)
