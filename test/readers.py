#!/usr/bin/env python3
"""Times the built program, $PROGRAM, as it reads cells, and as it runs a job beside readers."""
import itertools
import math
import os
import random
import subprocess
import time

from arguments import commas

PROGRAM = os.environ["PROGRAM"]
rng = random.Random(1)


class Job:
    """A stopped job on the file `a`, whose cells are random."""

    def __init__(self, shape, cell, options):
        self.shape, self.cell = shape, cell
        self.original = rng.randbytes(math.prod(shape) * cell)
        if os.path.exists("a.transpose"):
            os.remove("a.transpose")
        with open("a", "wb") as file:
            file.write(self.original)
        array = ["--shape", commas(shape), "--cell", str(cell)]
        subprocess.check_output([PROGRAM, "run", "a", *array, *options.split()])

    def get(self, indexes):
        """The command that reads these cells, and what it has to print."""
        lines = []
        for index in indexes:
            at = self.cell * sum(i * math.prod(self.shape[axis + 1:]) for axis, i in enumerate(index))
            lines.append(self.original[at:at + self.cell].hex() + "\n")
        return [PROGRAM, "get", "a", *map(commas, indexes)], "".join(lines)

    def expect_quick_read(self, indexes):
        command, expected = self.get(indexes)
        try:
            assert subprocess.check_output(command, text=True, timeout=5) == expected, self.shape
        except subprocess.TimeoutExpired:
            raise SystemExit(f"{len(indexes)} cells of {self.shape} took over 5 s") from None

    def expect_to_finish_beside(self, loops, indexes):
        command, expected = self.get(indexes)
        with open("expected", "w") as file:
            file.write(expected)

        # Python's own loops are too slow to keep a read under way at every moment.
        open("reading", "w").close()
        loop = 'expected=$(cat expected); while [ -e reading ]; do [ "$("$@")" = "$expected" ] || exit 1; done'
        readers = [subprocess.Popen(["timeout", "120", "sh", "-c", loop, "sh", *command]) for _ in range(loops)]
        try:
            time.sleep(0.3)
            output = subprocess.check_output([PROGRAM, "resume", "a"], text=True, timeout=60)
        except subprocess.TimeoutExpired:
            raise SystemExit(f"the job took over 60 s beside {loops} readers") from None
        finally:
            os.remove("reading")
            exit_codes = [reader.wait() for reader in readers]
        assert exit_codes == [0] * loops, exit_codes
        assert output.endswith("state    finished\n"), output


def try_stream_of_readers(loops, locations):
    job = Job([365, 120, 181], 8, "--order 1,2,0 --memory 16M --scratch 4M --batches 1")
    job.expect_to_finish_beside(loops, [[step, 7, 42 + at] for at in range(locations) for step in range(365)])


def try_one_location():
    job = Job([10000, 500], 1, "--order 1,0 --scratch 12290 --batches 1")
    job.expect_quick_read([[step, 103] for step in range(1000)])


def try_drawn_job():
    """Each cell is a page of its own, so the cycles are as long as a file of this size can have."""
    rank = rng.randrange(2, 4)
    shape = [round(rng.uniform(0.5, 1.5) * 5e6 ** (1 / rank)) for _ in range(rank)]
    order = rng.choice(list(itertools.permutations(range(rank)))[1:])
    job = Job(shape, 1, f"--order {commas(order)} --scratch 12290 --batches {rng.randrange(100)}")
    indexes = [[rng.randrange(length) for length in shape] for _ in range(10000)]
    job.expect_quick_read(indexes)

    # These follow one another round a cycle, and are asked for in each direction.
    chain = indexes[:1]
    while len(chain) < 10000:
        place = 0
        for axis in order:
            place = place * shape[axis] + chain[-1][axis]
        chain.append([place // math.prod(shape[axis + 1:]) % shape[axis] for axis in range(rank)])
    job.expect_quick_read(chain)
    job.expect_quick_read(chain[::-1])
    job.expect_quick_read(indexes[:1] * 10000)


try_stream_of_readers(8, 1)
try_stream_of_readers(32, 4)
try_one_location()
for _ in range(12):
    try_drawn_job()
