#!/usr/bin/env python3
"""Changes a file's name while the built program, $PROGRAM, is reading it."""
import contextlib
import os
import signal
import subprocess

PROGRAM = os.environ["PROGRAM"]
JOB = "--shape 1460,181,240 --cell 8 --order 1,2,0 --memory 16M --scratch 1G".split()


def put_array(name, mode=0o644):
    with open(name, "wb") as file:
        file.truncate(1460 * 181 * 240 * 8)
    os.chmod(name, mode)


def exit_code(*command):
    return subprocess.run([PROGRAM, *command], capture_output=True, timeout=60).returncode


def bytes_read(process):
    with open(f"/proc/{process.pid}/io") as counts:
        return int(counts.readline().split()[1])


@contextlib.contextmanager
def paused_in_first_read(command, expected_code, message):
    with subprocess.Popen([PROGRAM, *command], stdout=subprocess.PIPE, stderr=subprocess.STDOUT) as process:
        while process.poll() is None and bytes_read(process) < 1 << 20:
            pass
        process.send_signal(signal.SIGSTOP)
        try:
            yield
        finally:
            process.send_signal(signal.SIGCONT)
        output = process.communicate()[0].decode()
    assert process.returncode == expected_code and message in output, output


for folder in ["run1", "run2"]:
    os.mkdir(folder)
os.symlink("run1", "latest")
put_array("run1/a")
with paused_in_first_read(["run", "latest/a", *JOB, "--batches", "2"], 1, "no longer leads"):
    os.remove("latest")
    os.symlink("run2", "latest")
assert os.listdir("run1") == ["a"] and os.listdir("run2") == [] and os.stat("run1/a").st_blocks == 0

for umask, mode in [(0o022, 0o600), (0o077, 0o664)]:
    os.umask(umask)
    put_array("a", mode)
    assert exit_code("run", "a", *JOB, "--batches", "0") == 0
    assert os.stat("a.transpose").st_mode & 0o777 == mode

    with paused_in_first_read(["resume", "a", "--batches", "0"], 0, "0 done"):
        os.rename("a", "old")
        put_array("a")
        assert exit_code("forget", "a") == 4
    assert exit_code("forget", "a") == 0
