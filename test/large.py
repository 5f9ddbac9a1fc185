#!/usr/bin/env python3
"""Runs each command of the built program, $PROGRAM, on a large fleet and a large rollout file."""
import hashlib
import os
import subprocess
import sys

DEVICES = int(sys.argv[1]) if len(sys.argv) > 1 else 200_000
REGIONS = ["eu", "us", "apac", ""]


def rollout(*arguments, stdin=None):
    command = [os.environ["PROGRAM"], *arguments]
    return subprocess.run(command, check=True, input=stdin, stdout=subprocess.PIPE, text=True).stdout


def name(number):
    return f"dev-{number:08}"


def bucket(number):
    return int(hashlib.sha256(f"large:{name(number)}".encode()).hexdigest()[:8], 16) % 10_000


def expected_wave(number, abroad=1250, rest=5000):
    if number < 50_000 and number % 5 == 0:
        return "listed"
    if number % 101 < 40 or number % 13 >= 10:
        return None
    if REGIONS[number % 4] in ("us", "apac") and bucket(number) < abroad:
        return "abroad"
    return "rest" if bucket(number) < rest else None


with open("fleet.csv", "w") as fleet:
    fleet.write("id,region,battery,installed\n")
    for n in reversed(range(DEVICES)):
        fleet.write(f"{name(n)},{REGIONS[n % 4]},{n % 101},2.{n % 13}.1\n")

# It has a list of 10,000 ids, the deepest nesting that's allowed, and definitions that would take
# 2^40 steps if each were evaluated wherever it's used.
with open("plan", "w") as plan:
    plan.write('release "large"\n')
    plan.write("attribute region: text attribute battery: number attribute installed: version\n")
    plan.write("let ready0 = battery >= 40 and installed < 2.10\n")
    for n in range(40):
        plan.write(f"let ready{n + 1} = ready{n} and ready{n}\n")
    ids = ", ".join(f'"{name(n)}"' for n in range(0, 50_000, 5))
    plan.write(f"wave listed: 100% where id in [{ids}]\n")
    plan.write(f'wave abroad: 12.5% where ready40 and {"not " * 255}region == "eu"\n')
    plan.write("wave rest: 50% where ready40\n")

waves = [expected_wave(n) for n in range(DEVICES)]
rows = [
    f"{wave},{name(n)}"
    for wave in ("listed", "abroad", "rest")
    for n in range(DEVICES)
    if waves[n] == wave
]

assert rollout("check", "plan") == "plan: no mistakes in 3 waves\n"
assert rollout("run", "plan", "fleet.csv").splitlines() == ["wave,id", *rows]
assert rollout("summary", "plan", "fleet.csv").endswith(f"Selected {len(rows)} of {DEVICES}.\n")

explanation = rollout("explain", "plan", "fleet.csv", name(5))
assert explanation.startswith(f"{name(5)} is in wave listed.\n")
assert max(len(line) for line in explanation.splitlines()) < 1000

# The edit raises two percentages.
with open("plan") as plan, open("raised", "w") as raised:
    raised.write(plan.read().replace("12.5%", "60%").replace("50%", "75%"))

new_waves = [expected_wave(n, abroad=6000, rest=7500) for n in range(DEVICES)]
changes = [
    f"{name(n)},moved,{old},{new},taken earlier" if old else f"{name(n)},added,,{new},beyond share"
    for n, (old, new) in enumerate(zip(waves, new_waves))
    if old != new
]
moved = sum(",moved," in change for change in changes)
unsent = [name(n) for n in range(DEVICES) if new_waves[n] == "abroad" and waves[n] != "abroad"]
edit = ["diff", "plan", "raised"]

# Both sides share a pipe here, which can only be read once.
with open("fleet.csv") as fleet:
    listed = rollout(*edit, "-", "--only-adds", stdin=fleet.read())
assert listed.splitlines() == ["id,change,from,to,why", *changes]

counts = rollout(*edit, "fleet.csv", "--counts", "--old-inventory", "fleet.csv")
assert counts.endswith(f"Added {len(changes) - moved}, moved {moved}, dropped 0.\n")
assert rollout(*edit, "fleet.csv", "--sent", "abroad", "--wave", "abroad").splitlines() == unsent

# This edit recalls 10,000 devices by id, and a region, which also holds back those that have none.
with open("plan") as plan, open("recall", "w") as recall:
    ids = ", ".join(f'"{name(n)}"' for n in range(0, 70_000, 7))
    recall.write(f'{plan.read()}exclude where id in [{ids}]\nexclude where region == "apac"\n')

excluded = {n for n in range(DEVICES) if (n < 70_000 and n % 7 == 0) or REGIONS[n % 4] == "apac"}
drops = [
    f"{name(n)},dropped,{wave},,{'excluded' if n in excluded else 'unknown'}"
    for n, wave in enumerate(waves)
    if wave and (n in excluded or not REGIONS[n % 4])
]
assert rollout("diff", "plan", "recall", "fleet.csv").splitlines()[1:] == drops

# Undoing the recall is refused, but not on account of the devices whose region is unknown.
undo = [os.environ["PROGRAM"], "diff", "recall", "plan", "fleet.csv", "--only-adds"]
refusal = subprocess.run(undo, capture_output=True, text=True)
let_in = sorted(n for n in excluded if waves[n])
assert (refusal.returncode, refusal.stdout) == (4, "")
assert refusal.stderr.endswith(f' {len(let_in)} devices, starting with "{name(let_in[0])}"\n')

*table, _, total = rollout("summary", "recall", "fleet.csv").splitlines()
assert [line.split()[-1] for line in table] == ["excluded", *[str(len(excluded))] * 3]
assert total == f"Selected {len(rows) - len(drops)} of {DEVICES}."
