#!/usr/bin/env python3
"""Runs the built program against real processes, and asks the kernel what became of their limits."""
import fcntl
import os
import re
import shutil
import subprocess
import sys
import time
from resource import RLIMIT_AS, RLIMIT_CPU, RLIMIT_NOFILE, prlimit

LEAKER = """
import ctypes, os, sys, threading, time
def leak():
    while True:
        if "--cpu-only" not in sys.argv:
            os.open("/dev/null", os.O_RDONLY)
        spent = time.process_time()
        while time.process_time() < spent + 0.005:
            pass
        time.sleep(0.04)
if "--in-thread" in sys.argv:
    threading.Thread(target=leak).start()
    ctypes.CDLL(None).pthread_exit(None)
leak()
"""
HOARDER = """
import os, resource, time
soft, _ = resource.getrlimit(resource.RLIMIT_NOFILE)
for _ in range(min(soft, 20000) - 10):
    os.open("/dev/null", os.O_RDONLY)
print(len(os.listdir("/proc/self/fd")) - 1, flush=True)
time.sleep(300)
"""
HOLDER = """
import os, sys, time
for number in eval(sys.argv[1]):
    os.dup2(0, number)
print(flush=True)
time.sleep(300)
"""
QUICKLY = ["--every", "100ms", "--window", "4s", "--report-every", "200ms", "--min-gain", "1ms"]
children = []


def start(command, **options):
    children.append(subprocess.Popen(command, **options))
    return children[-1]


def start_limited(command):
    pid = start(command).pid
    prlimit(pid, RLIMIT_NOFILE, (700, 1000))
    prlimit(pid, RLIMIT_CPU, (30, 90))
    return pid


def start_leaker(*arguments):
    return start_limited([sys.executable, "-c", LEAKER, *arguments])


def start_holder(numbers, soft):
    """`numbers` is an expression for the descriptors that it opens beside the standard streams."""
    holder = start([sys.executable, "-c", HOLDER, numbers], stdin=subprocess.DEVNULL, stdout=subprocess.PIPE)
    holder.stdout.readline()
    prlimit(holder.pid, RLIMIT_NOFILE, (soft, 1000))
    return holder.pid


class Watcher:
    def __init__(self, *arguments):
        self.path = f"output{len(children)}"
        with open(self.path, "w") as output:
            start([os.environ["PROGRAM"], *QUICKLY, *map(str, arguments)], stdout=output)

    def output(self):
        with open(self.path) as output:
            return output.read()

    def wait_for(self, pattern):
        deadline = time.monotonic() + 25
        while not re.search(pattern, self.output(), re.MULTILINE):
            assert time.monotonic() < deadline, f"never saw {pattern} in:\n{self.output()[-3000:]}"
            time.sleep(0.05)


def raises_stop_at_the_allowance_or_the_hard_limit():
    leaker, burner = start_leaker(), start_leaker("--cpu-only")
    idler = start_limited(["sleep", "300"])
    watcher = Watcher(leaker, burner, idler, "--allow-files", 900, "--allow-cpu", "1h")
    watcher.wait_for(rf"{leaker} .* open files: raised the soft limit from 700 to 900, which bought")
    watcher.wait_for(rf"{burner} .* processor time: raised the soft limit from 30s to 85s")
    assert prlimit(leaker, RLIMIT_NOFILE) == (900, 1000)
    assert prlimit(burner, RLIMIT_CPU) == (85, 90)
    watcher.wait_for(rf"^{leaker} .* processor time .* not raised: open files would run out anyway")
    assert prlimit(leaker, RLIMIT_CPU) == (30, 90)
    watcher.wait_for(rf"^{idler} +sleep +open files .* no steady rise")
    assert prlimit(idler, RLIMIT_NOFILE) == (700, 1000)
    assert prlimit(idler, RLIMIT_CPU) == (30, 90)


def a_change_by_someone_else_is_followed():
    leaker = start_leaker("--in-thread")
    watcher = Watcher(leaker)
    watcher.wait_for(r"open files +\d+ +700 +1000 +\+.* its first")
    assert prlimit(leaker, RLIMIT_NOFILE) == (700, 1000)
    prlimit(leaker, RLIMIT_NOFILE, (650, 800))
    watcher.wait_for(r"someone else changed the limit from 700 \(hard 1000\) to 650 \(hard 800\)")
    watcher.wait_for(r"open files +\d+ +650 +800 +\+")


def a_thread_is_refused():
    leaker = start_leaker("--in-thread")
    while len(ids := os.listdir(f"/proc/{leaker}/task")) < 2:
        time.sleep(0.05)
    [thread] = set(ids) - {str(leaker)}
    command = [os.environ["PROGRAM"], str(leaker), thread, "--for", "0s"]
    result = subprocess.run(command, capture_output=True, text=True)
    assert (result.returncode, result.stdout) == (1, ""), result
    assert result.stderr == f"timeleft: can't watch {thread}: it's a thread of process {leaker}\n"


def flat_use_has_no_date_while_its_limit_rises():
    hoarder = start([sys.executable, "-c", HOARDER], stdout=subprocess.PIPE)
    hoarder.stdout.readline()
    prlimit(hoarder.pid, RLIMIT_NOFILE, (100, 1000))
    watcher = Watcher(hoarder.pid)
    for soft in range(130, 500, 30):
        time.sleep(0.2)
        prlimit(hoarder.pid, RLIMIT_NOFILE, (soft, 1000))
    watcher.wait_for(r"open files +490 +490 +1000 +no steady rise; AT ITS LIMIT")
    assert not re.search(r"open files +\d+ +\d+ +1000 +\+", watcher.output()), watcher.output()


def several_watchers_leave_the_highest_allowance():
    leaker = start_leaker()
    watchers = [Watcher(leaker, "--allow-files", allowed) for allowed in (750, 950, 800, 850)]
    for watcher in watchers:
        watcher.wait_for(r"open files +\d+ +950 +1000 .* the allowance is used up")
    assert prlimit(leaker, RLIMIT_NOFILE) == (950, 1000)


def low_limits_are_raised_at_once():
    pids = [
        start_holder("range(3, 150)", 200),
        start_holder("range(3, 151)", 200),
        start_holder("[*range(3, 80), *range(140, 160)]", 100),
        start_holder("[*range(3, 80), *range(200, 220)]", 100),
        start_holder("range(3, 600)", 100),
    ]
    with open(f"/proc/{pids[0]}/stat") as stat:
        mapped = int(stat.read().split()[22])
    prlimit(pids[0], RLIMIT_AS, (mapped + 4096, 1 << 40))
    options = ["--keep-free", "25%", "--allow-files", "700", "--allow-memory", "1T", "--for", "0s"]
    result = subprocess.run([os.environ["PROGRAM"], *options, *map(str, pids)], capture_output=True, text=True)
    assert [prlimit(pid, RLIMIT_NOFILE) for pid in pids] == [(n, 1000) for n in (200, 302, 200, 160, 700)]
    assert prlimit(pids[0], RLIMIT_AS) == (2 * mapped, 1 << 40)
    assert result.returncode == 3 and result.stdout.count("to keep 25% free") == 5, result
    assert result.stdout.count("LOW") == 2, result
    assert result.stdout.count("LOW: 14% free; not raised: the allowance is used up") == 2, result


def several_watchers_leave_the_largest_reserve():
    holder = start_holder("range(3, 150)", 200)
    watchers = [Watcher(holder, "--keep-free", "25%", "--allow-files", n) for n in (160, 190, 170, 180)]
    for watcher in watchers:
        watcher.wait_for(r"open files +150 +200 ")
    prlimit(holder, RLIMIT_NOFILE, (150, 1000))
    for watcher in watchers:
        watcher.wait_for(r"open files +150 +190 +1000 .* LOW: 21% free; not raised: the allowance is used up")
    assert prlimit(holder, RLIMIT_NOFILE) == (190, 1000)


def a_raise_is_told_though_nobody_reads_the_output():
    leaker = start_leaker()
    reader, writer = os.pipe()
    capacity = fcntl.fcntl(writer, fcntl.F_SETPIPE_SZ, 4096)
    command = [os.environ["PROGRAM"], str(leaker), "--every", "100ms", "--min-gain", "1ms"]
    command += ["--window", "2s", "--allow-files", "900"]
    watcher = start(command, stdout=writer, stderr=subprocess.PIPE)
    os.read(reader, capacity)  # This is the first report.
    os.write(writer, bytes(capacity))
    deadline = time.monotonic() + 25
    while prlimit(leaker, RLIMIT_NOFILE) == (700, 1000):
        assert time.monotonic() < deadline, "it was never raised"
        time.sleep(0.05)
    watcher.terminate()
    errors = watcher.communicate()[1].decode()
    assert "raised the soft limit from 700 to 900" in errors, errors


def many_processes_and_many_descriptors():
    hoarder = start([sys.executable, "-c", HOARDER], stdout=subprocess.PIPE)
    count = int(hoarder.stdout.readline())
    pids = [str(start(["sleep", "300"]).pid) for _ in range(500)]
    output = subprocess.check_output([os.environ["PROGRAM"], "--for", "1s", str(hoarder.pid), *pids])
    assert re.search(rf"^{hoarder.pid} .* open files +{count} ", output.decode(), re.MULTILINE)
    assert output.count(b"open files") == 2 * 501


def start_service(path, files):
    pid = start_holder(f"range(3, {files})", 200)
    os.makedirs(os.path.dirname(path), exist_ok=True)
    with open(path, "w") as file:
        file.write(f" {pid}\n/srv/data\n")
    return children[-1]


def a_service_is_followed_by_its_pid_file():
    first = start_service("run/api.pid", 180)
    options = ["--pid-file", "run/api.pid", "--keep-free", "25%", "--allow-files", 900]
    watchers = [Watcher(*options), Watcher(first.pid, *options)]
    for watcher in watchers:
        watcher.wait_for(rf"^{first.pid} .* open files +180 +360 ")

    # A service manager may remove the whole folder. The process is left as a zombie.
    shutil.rmtree("run")
    first.kill()
    for watcher in watchers:
        watcher.wait_for(r"collisions: 0\nwaiting for a process from run/api.pid\n")
    second = start_service("run/api.pid", 160)
    for watcher in watchers:
        watcher.wait_for(rf"^{second.pid} .* open files +160 +320 ")
        before, after = watcher.output().split(" is now watched, from run/api.pid\n")
        assert before.count("has exited") == 1 and "waiting" not in after, watcher.output()
    assert prlimit(second.pid, RLIMIT_NOFILE) == (320, 1000)


def a_stale_pid_file_is_refused():
    service = start_service("run/old.pid", 180)
    command = [os.environ["PROGRAM"], "--pid-file", "run/old.pid", "--keep-free", "25%"]
    command += ["--allow-files", "900", "--for", "0s"]
    written = os.stat("run/old.pid").st_mtime
    for age, is_stale in ((86400, True), (120, True), (30, False), (-86400, False)):
        prlimit(service.pid, RLIMIT_NOFILE, (200, 1000))
        os.utime("run/old.pid", (written - age, written - age))
        result = subprocess.run(command, capture_output=True, text=True)
        assert (result.returncode, "run/old.pid: it's stale" in result.stderr) == (is_stale, is_stale), result
        assert prlimit(service.pid, RLIMIT_NOFILE) == (200 if is_stale else 360, 1000)


def a_pipe_or_a_huge_file_is_refused_at_once():
    os.mkfifo("pipe.pid")
    with open("huge.pid", "w") as file:
        file.truncate(1 << 36)
    for path in ("pipe.pid", "huge.pid", "/dev/zero"):
        command = [os.environ["PROGRAM"], "--pid-file", path]
        result = subprocess.run(command, capture_output=True, text=True, timeout=20)
        assert (result.returncode, result.stdout) == (1, "") and path in result.stderr, result
    os.remove("huge.pid")


def many_pid_files():
    options = []
    for number in range(500):
        with open(f"{number}.pid", "w") as file:
            file.write(str(start(["sleep", "300"]).pid))
        options += ["--pid-file", f"{number}.pid"]
    output = subprocess.check_output([os.environ["PROGRAM"], "--for", "1s", *options])
    assert output.count(b"open files") == 2 * 500 and b"waiting" not in output


for check in (
    raises_stop_at_the_allowance_or_the_hard_limit,
    a_change_by_someone_else_is_followed,
    a_thread_is_refused,
    flat_use_has_no_date_while_its_limit_rises,
    several_watchers_leave_the_highest_allowance,
    low_limits_are_raised_at_once,
    several_watchers_leave_the_largest_reserve,
    a_raise_is_told_though_nobody_reads_the_output,
    many_processes_and_many_descriptors,
    a_service_is_followed_by_its_pid_file,
    a_stale_pid_file_is_refused,
    a_pipe_or_a_huge_file_is_refused_at_once,
    many_pid_files,
):
    try:
        check()
    finally:
        for child in children:
            child.kill()
            child.wait()
