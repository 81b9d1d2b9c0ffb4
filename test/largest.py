#!/usr/bin/env python3
"""Runs the largest plans through the built server, while another installer keeps working.

The test runner sets PROGRAM and PORT.
"""
import os
import socket
import subprocess
import time
from concurrent.futures import ThreadPoolExecutor

PORT = int(os.environ["PORT"])
SIZES, FITTINGS, ROWS, STANDS, PIPES, FAUCETS, STEPS = 16, 32, 100, 16, 250, 120, 4000
VENTS = 40

# With this much water a plan passes, so each step on the way to each faucet is checked for suction.
FLOODED = [
    ("refused", "ok 1 line was refused"),
    ("tank stand 0 low 1000 full 1000", "ok tank"),
    ("test all", "ok PASS, with the tank down to 1000 m\n"),
    ("remedies", "ok the whole system passes, so it needs no remedy\n"),
]


class Installer:
    def __init__(self):
        self.stream = socket.create_connection(("127.0.0.1", PORT), timeout=120).makefile("rw")
        self.read_reply()

    def read_reply(self):
        lines = [self.stream.readline()]
        while lines[-1].startswith(" "):
            lines.append(self.stream.readline())
        return lines

    def say(self, line, expected="ok"):
        self.stream.write(line.strip() + "\n")
        self.stream.flush()
        reply = self.read_reply()
        assert reply[-1].startswith(expected), (line, reply[-1])
        return reply


def name(prefix, number):
    return f"{prefix}{number:039}"


def full_tables():
    for s in range(SIZES):
        size = name("s", s)
        yield f"size {size} {10 + s} {50 + 37 * s}"
        rows = [f"{10 * r}:{r * r / 100 / (s + 1):.3f}" for r in range(1, ROWS + 1)]
        yield f"friction {size} {' '.join(rows)}"
        for f in range(FITTINGS):
            yield f"fitting {size} {name('b', f)} 0.1 {5 + s}"
    for s in range(1, STANDS + 1):
        yield f"stand {s / 10} {900 * s}"


def full_walk(is_chain, vents):
    """The pipes are all in one line, which is the worst case, or else form a binary tree.

    The vents are on the last pipes before the faucets begin, and every stand has to raise them.
    """
    steps = []
    for p in range(PIPES):
        if p > 0:
            steps.append(f"goto {name('p', p - 1 if is_chain else (p - 1) // 2)}")
        steps += [f"pipe {name('p', p)} {name('s', 0)}", f"length {1 + p % 7}", "drop 0.5"]
        steps += [f"bend {name('b', (p + b) % FITTINGS)}" for b in range(11)]
        if p >= PIPES - FAUCETS:
            steps.append(f"faucet {name('f', p)} {4 + p / 100:.2f} 2.5")
        elif p >= PIPES - FAUCETS - vents:
            steps.append(f"vent {name('v', p)} {name('s', p % SIZES)} 1")
    return steps + [f"goto {name('p', 0)}"] * (STEPS - len(steps))


def falling_walk():
    """A nearly level line, whose faucets draw less and less, with a vent before every third one.

    So no closed faucet is plainly the hardest on a vent, and nearly all of the plan bears on each.
    """
    steps, first = [], PIPES - FAUCETS - VENTS
    for p in range(PIPES):
        steps += [f"pipe {name('p', p)} {name('s', 0)}", f"length {1 + p % 7}", "drop 0.001"]
        steps += [f"bend {name('b', (p + b) % FITTINGS)}" for b in range(12)]
        if p >= first and (p - first) % 4 == 0:
            steps.append(f"vent {name('v', p)} {name('s', p % SIZES)} 1")
        elif p >= first:
            steps.append(f"faucet {name('f', p)} {25 - p / 20:.2f} 0")
    return steps + [f"goto {name('p', 0)}"] * (STEPS - len(steps))


def plan_largest(plan, walk, tests):
    installer = Installer()
    for line in [*full_tables(), "tank stand 0 low 0.1 full 1", *walk]:
        installer.say(line)
    installer.say("back", "error a plan can have at most 4000 steps")

    exported = installer.say("export")
    twin = Installer()
    for line in exported[:-1]:
        twin.say(line)
    assert twin.say("show") == installer.say("show")

    judged = [(f"test {opened}", "ok FAIL") for opened in tests]
    for line, expected in [
        *((f"{test} at 1", verdict) for test, verdict in judged),
        *(step for test in judged for step in [test, ("remedies", f"ok {STANDS + 1} remedies")]),
        ("confirm 1", "ok $"),
        *(FLOODED if not any(step.startswith("vent") for step in walk) else []),
        ("undo", "ok at the end"),
    ]:
        started = time.monotonic()
        installer.say(line, expected)
        print(f"{plan}: {line[:9]}{' at 1' * line.endswith(' at 1')} took {time.monotonic() - started:.2f} s")


def main():
    command = [os.environ["PROGRAM"], "--listen", f"127.0.0.1:{PORT}"]
    server = subprocess.Popen(command, stdout=subprocess.PIPE)
    try:
        assert server.stdout.readline().startswith(b"listening")
        bystander, longest_wait = Installer(), 0
        with ThreadPoolExecutor() as pool:
            # With some faucets closed, each vent is judged at other flows too.
            some = " ".join(name("f", p) for p in range(PIPES - 45, PIPES))
            shapes = [
                ("chain", full_walk(True, 0), ["all"]),
                ("tree", full_walk(False, 0), ["all"]),
                ("chain with vents", full_walk(True, VENTS), [some, "all"]),
                ("tree with vents", full_walk(False, VENTS), [some, "all"]),
                ("falling demands", falling_walk(), [name("f", PIPES - 1)]),
            ]
            plans = [pool.submit(plan_largest, *shape) for shape in shapes]
            while not all(plan.done() for plan in plans):
                started = time.monotonic()
                assert bystander.say("show") == ["  no tank yet\n", "ok at the tank\n"]
                longest_wait = max(longest_wait, time.monotonic() - started)
                time.sleep(0.01)
            for plan in plans:
                plan.result()
        print(f"the other installer waited at most {longest_wait:.2f} s")
        assert longest_wait < 5
    finally:
        server.kill()
        server.wait()


main()
