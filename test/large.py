#!/usr/bin/env python3
"""Runs each command of the built program, $PROGRAM, on a large fleet and a large rollout file.

The scenarios share only fleet.csv, which none of them changes. Each writes its own rollout files.
"""
import functools
import hashlib
import os
import subprocess
import sys
from pathlib import Path

DEVICES = int(sys.argv[1]) if len(sys.argv) > 1 else 200_000
WAVES = ["listed", "abroad", "rest"]
LISTED = range(0, 50_000, 5)  # The devices that the first wave names.
RECALLED = range(0, 70_000, 7)  # The devices that an exclusion names.
RAISED = {"abroad": 60, "rest": 75}


# The fleet. A device is known by its number.


def name(number):
    return f"dev-{number:08}"


def region(number):
    return ["eu", "us", "apac", ""][number % 4]


def battery(number):
    return number % 101


def minor_version(number):
    return number % 13


def write_fleet():
    with open("fleet.csv", "w") as fleet:
        fleet.write("id,region,battery,installed\n")
        for n in reversed(range(DEVICES)):
            fleet.write(f"{name(n)},{region(n)},{battery(n)},2.{minor_version(n)}.1\n")


# The rollout files, and what they should select.


def id_list(numbers):
    return "[" + ", ".join(f'"{name(n)}"' for n in numbers) + "]"


def write_plan(path, abroad=12.5, rest=50, exclusions=()):
    """It has a list of 10,000 ids, the deepest nesting that's allowed, and definitions that would
    take 2^40 steps if each were evaluated wherever it's used."""
    lines = [
        'release "large"',
        "attribute region: text attribute battery: number attribute installed: version",
        "let ready0 = battery >= 40 and installed < 2.10",
        *(f"let ready{n + 1} = ready{n} and ready{n}" for n in range(40)),
        f"wave listed: 100% where id in {id_list(LISTED)}",
        f'wave abroad: {abroad}% where ready40 and {"not " * 255}region == "eu"',
        f"wave rest: {rest}% where ready40",
        *(f"exclude where {condition}" for condition in exclusions),
    ]
    Path(path).write_text("\n".join(lines) + "\n")


def bucket(number):
    return int(hashlib.sha256(f"large:{name(number)}".encode()).hexdigest()[:8], 16) % 10_000


@functools.cache
def expected_waves(abroad=12.5, rest=50):
    """Returns each device's wave, or None, if there are no exclusions."""

    def wave_of(number):
        if number in LISTED:
            return "listed"
        if battery(number) < 40 or minor_version(number) >= 10:
            return None
        if region(number) in ("us", "apac") and bucket(number) < abroad * 100:
            return "abroad"
        return "rest" if bucket(number) < rest * 100 else None

    return tuple(wave_of(n) for n in range(DEVICES))


def write_recall(path):
    """Recalls 10,000 devices by id, and a region, which also holds back those that have none."""
    write_plan(path, exclusions=[f"id in {id_list(RECALLED)}", 'region == "apac"'])


def is_excluded(number):
    return number in RECALLED or region(number) == "apac"


def is_held_back(number):
    return is_excluded(number) or not region(number)


def changes_from_raising():
    """Returns the rows of a diff to the RAISED percentages."""
    return [
        f"{name(n)},moved,{old},{new},taken earlier"
        if old
        else f"{name(n)},added,,{new},beyond share"
        for n, (old, new) in enumerate(zip(expected_waves(), expected_waves(**RAISED)))
        if old != new
    ]


# The scenarios.


def rollout(*arguments, stdin=None):
    """Returns the output of a command that has to succeed."""
    command = [os.environ["PROGRAM"], *arguments]
    finished = subprocess.run(command, check=True, input=stdin, stdout=subprocess.PIPE, text=True)
    return finished.stdout


def check_accepts_the_plan():
    write_plan("plan")
    assert rollout("check", "plan") == "plan: no mistakes in 3 waves\n"


def run_and_summary_select_the_expected_devices():
    write_plan("plan")
    waves = expected_waves()
    rows = [f"{wave},{name(n)}" for wave in WAVES for n in range(DEVICES) if waves[n] == wave]
    assert rollout("run", "plan", "fleet.csv").splitlines() == ["wave,id", *rows]
    assert rollout("summary", "plan", "fleet.csv").endswith(f"Selected {len(rows)} of {DEVICES}.\n")


def explain_keeps_its_lines_short():
    write_plan("plan")
    explanation = rollout("explain", "plan", "fleet.csv", name(5))
    assert explanation.startswith(f"{name(5)} is in wave listed.\n")
    assert max(len(line) for line in explanation.splitlines()) < 1000


def raising_passes_only_adds_with_both_sides_on_one_pipe():
    write_plan("old")
    write_plan("new", **RAISED)
    listed = rollout("diff", "old", "new", "-", "--only-adds", stdin=Path("fleet.csv").read_text())
    assert listed.splitlines() == ["id,change,from,to,why", *changes_from_raising()]


def counts_add_up_the_changes():
    write_plan("old")
    write_plan("new", **RAISED)
    changes = changes_from_raising()
    moved = sum(",moved," in change for change in changes)
    counts = rollout("diff", "old", "new", "fleet.csv", "--counts", "--old-inventory", "fleet.csv")
    assert counts.endswith(f"Added {len(changes) - moved}, moved {moved}, dropped 0.\n")


def sent_lists_only_the_devices_that_joined_a_wave():
    write_plan("old")
    write_plan("new", **RAISED)
    old, new = expected_waves(), expected_waves(**RAISED)
    unsent = [name(n) for n in range(DEVICES) if new[n] == "abroad" and old[n] != "abroad"]
    listed = rollout("diff", "old", "new", "fleet.csv", "--sent", "abroad", "--wave", "abroad")
    assert listed.splitlines() == unsent


def a_recall_drops_the_devices_that_it_holds_back():
    write_plan("old")
    write_recall("new")
    drops = [
        f"{name(n)},dropped,{wave},,{'excluded' if is_excluded(n) else 'unknown'}"
        for n, wave in enumerate(expected_waves())
        if wave and is_held_back(n)
    ]
    assert rollout("diff", "old", "new", "fleet.csv").splitlines()[1:] == drops


def undoing_a_recall_is_refused_for_just_the_excluded_devices():
    write_recall("old")
    write_plan("new")
    command = [os.environ["PROGRAM"], "diff", "old", "new", "fleet.csv", "--only-adds"]
    refusal = subprocess.run(command, capture_output=True, text=True)
    let_in = [n for n, wave in enumerate(expected_waves()) if wave and is_excluded(n)]
    assert (refusal.returncode, refusal.stdout) == (4, "")
    assert refusal.stderr.endswith(f' {len(let_in)} devices, starting with "{name(let_in[0])}"\n')


def summary_counts_the_excluded_devices_in_every_wave():
    write_recall("plan")
    excluded = sum(is_excluded(n) for n in range(DEVICES))
    selected = sum(1 for n, wave in enumerate(expected_waves()) if wave and not is_held_back(n))
    *table, _, total = rollout("summary", "plan", "fleet.csv").splitlines()
    assert [line.split()[-1] for line in table] == ["excluded", *[str(excluded)] * len(WAVES)]
    assert total == f"Selected {selected} of {DEVICES}."


SCENARIOS = [
    check_accepts_the_plan,
    run_and_summary_select_the_expected_devices,
    explain_keeps_its_lines_short,
    raising_passes_only_adds_with_both_sides_on_one_pipe,
    counts_add_up_the_changes,
    sent_lists_only_the_devices_that_joined_a_wave,
    a_recall_drops_the_devices_that_it_holds_back,
    undoing_a_recall_is_refused_for_just_the_excluded_devices,
    summary_counts_the_excluded_devices_in_every_wave,
]

write_fleet()
for scenario in SCENARIOS:
    scenario()
