#!/usr/bin/env python3
"""Checks that the cost of the built program, $PROGRAM, grows in step with the size of its input."""
import itertools
import os
import subprocess

SIZE = 100_000


def measure(arguments, statements, rows):
    """Returns the exit code of a run, and the processor time that it took."""
    with open("plan", "w") as plan:
        plan.write(f'release "growth"\n{statements}\n')
    with open("edited", "w") as edited:
        edited.write(f'release "edited"\n{statements}\n')
    with open("fleet.csv", "w") as fleet:
        fleet.writelines(f"{row}\n" for row in rows)

    command = [os.environ["PROGRAM"], *arguments]
    child = subprocess.Popen(command, stdout=subprocess.DEVNULL)
    _, status, usage = os.wait4(child.pid, 0)
    return os.waitstatus_to_exitcode(status), usage.ru_utime


def names(size):
    return [f"name-{n:06}" for n in range(size)]


def listed(size):
    return "[" + ", ".join(f'"{name}"' for name in names(size)) + "]"


def many_choices(size):
    statements = f"attribute site: one of {listed(size)} wave a: 50% where true"
    return statements, ["id,site", *(f"{name},{name}" for name in names(size))]


def many_placeholders(size):
    choices = listed(size).replace("name", "site")
    declaration = f"attribute site: one of {choices} missing as {listed(size)}"
    rows = ["id,site", *(f"{name},{name}" for name in names(size))]
    return f"{declaration} wave a: 50% where true", rows


def long_list(size):
    statements = f"wave a: 50% where id in {listed(size)}"
    return statements, ["id", *names(size)]


def long_list_of_choices(size):
    statements = f"attribute site: one of {listed(size)} wave a: 50% where site in {listed(size)}"
    return statements, ["id,site", "a,"]


def long_condition(size):
    condition = " or ".join(f'site == "{name}"' for name in names(size))
    return f"attribute site: one of {listed(size)} wave a: 50% where {condition}", ["id,site", "a,"]


def many_attributes(size):
    statements = "".join(f"attribute {name}: text\n" for name in names(size))
    return statements + "wave a: 50% where true", [",".join(["id", *names(size)]), "a" + "," * size]


def many_definitions_and_waves(size):
    lines = (f"let {name} = true wave {name}: 0% where {name}" for name in names(size))
    return "\n".join(lines), ["id", "a"]


def many_exclusions_and_waves(size):
    lines = (f'exclude where id == "{name}" wave {name}: 0% where true' for name in names(size))
    return "\n".join(lines), ["id", "a"]


def many_waves_after_the_taker(size):
    waves = "".join(f"wave {name}: 100% where true\n" for name in names(size))
    return f"wave first: 50% where true\n{waves}", ["id", *names(size)]


COMMANDS = [["run", "plan", "fleet.csv"], ["diff", "plan", "edited", "fleet.csv", "--counts"]]

SHAPES = [
    many_choices,
    many_placeholders,
    long_list,
    long_list_of_choices,
    long_condition,
    many_attributes,
    many_definitions_and_waves,
    many_exclusions_and_waves,
    many_waves_after_the_taker,
]

# Ten times the input takes about ten times as long, or a hundred if the work is quadratic.
failures = []
for arguments, shape in itertools.product(COMMANDS, SHAPES):
    case = f"{arguments[0]} {shape.__name__}"
    small_code, small = measure(arguments, *shape(SIZE // 10))
    large_code, large = measure(arguments, *shape(SIZE))
    assert small_code == large_code == 0, case
    if large > 30 * small + 1:
        failures.append(f"{case}: {large:.2f} s, but {small:.2f} s for a tenth of it")

assert not failures, failures
