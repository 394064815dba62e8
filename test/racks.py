#!/usr/bin/env python3
"""Runs the built program, $PROGRAM, on a day's logs from several racks, and on fault storms.

It checks the four rules of SPEC.md on the printed report, against the faults that it planted.
Each function in CHECKS has its own catalog and logs, so it can be run or changed by itself.
"""
import collections
import datetime
import os
import random
import re
import subprocess
import sys
import time

BOARDS = int(sys.argv[1]) if len(sys.argv) > 1 else 200
LINES = int(sys.argv[2]) if len(sys.argv) > 2 else 8640
DAY = datetime.datetime(2027, 1, 6)
FINDING = re.compile(r"  (critical|warning|info) +(\S+)Z +(\d+)x +line \d+ +(.*?)(?: \(until (\S+)Z\))?")
PARTS = ["EDAC", "nvme", "pcieport", "mce", "ipmi", "ixgbe", "thermal", "ACPI"]

Catalog = collections.namedtuple("Catalog", "text severities")


def drawn_severities():
    rng = random.Random(1)
    choices = ["critical"] + ["warning"] * 4 + ["info"] * 5
    return {f"{rng.choice(PARTS)}: fault {n:03}": rng.choice(choices) for n in range(800)}


SEVERITIES = drawn_severities()
NOISY = next(iter(SEVERITIES))  # The phrase that the storms repeat.


def catalog_with_contexts(last_lines=""):
    """Every phrase has two benign contexts."""
    entries = "".join(
        f"{severity}: {phrase}\nbenign: injected {phrase}\nbenign: {phrase} (expected)\n"
        for phrase, severity in SEVERITIES.items()
    )
    return Catalog(entries + last_lines, SEVERITIES)


def catalog_with_finish():
    return catalog_with_contexts("finish: Burn-in complete\n")


def catalog_with_test():
    """Every phrase names one test. The noisy one is expected in it, and is a warning."""
    severities = {**SEVERITIES, NOISY: "warning"}
    entries = "".join(
        f"{severity}: {phrase}\n{'expect' if phrase == NOISY else 'during'}: injection\n"
        for phrase, severity in severities.items()
    )
    return Catalog("test: injection\nbegin: EINJ start\nend: EINJ done\n" + entries, severities)


def triage(what, catalog, logs, window, notes=None):
    """Returns the exit code, and each board's verdict and findings. Checks any notes given."""
    write("faults", catalog.text)
    began = time.monotonic()
    run = subprocess.run(
        [os.environ["PROGRAM"], "-c", "faults", "-w", f"{window}s", *logs],
        capture_output=True, text=True, timeout=120,
    )
    megabytes = sum(map(os.path.getsize, logs)) / 1e6
    print(f"{what}: {megabytes:.0f} MB in {time.monotonic() - began:.2f} s")
    assert run.stderr == "", run.stderr

    boards = {}
    for section in run.stdout.split("\n\n")[:-1]:
        heading, *rows = section.split("\n")
        verdict, name = heading.split(" ")
        findings = [found.groups() for found in map(FINDING.fullmatch, rows) if found]
        assert bool(findings) <= sum(row.startswith("  > ") for row in rows) <= 5, name
        if notes is not None:
            assert [row[8:] for row in rows if row.startswith("  note: ")] == notes, name
        boards[name] = verdict, findings
    return run.returncode, boards


def check(what, catalog, planted, window, notes=None):
    """Takes each log's count of unexcused matches for each phrase, and returns the boards."""
    code, boards = triage(what, catalog, list(planted), window, notes)
    assert boards.keys() == planted.keys()
    for name, (verdict, findings) in boards.items():
        counts, starts = collections.Counter(), collections.defaultdict(list)
        for severity, start, count, phrase, _ in findings:
            assert severity == catalog.severities[phrase], (name, phrase)
            counts[phrase] += int(count)
            starts[phrase].append(datetime.datetime.fromisoformat(start))
        assert counts == planted[name], name

        for times in map(sorted, starts.values()):
            assert all((b - a).total_seconds() >= window for a, b in zip(times, times[1:])), name

        seen = {catalog.severities[phrase] for phrase in counts}
        assert verdict == ("FAIL" if "critical" in seen else "WATCH" if "warning" in seen else "PASS")
    assert code == any(verdict == "FAIL" for verdict, _ in boards.values())
    return boards


def check_one_row(what, catalog, log, count, start, until, window, notes=None):
    """Checks that the noisy phrase has one row, with these times."""
    _, findings = check(what, catalog, {log: {NOISY: count}}, window, notes)[log]
    assert findings == [(catalog.severities[NOISY], start, str(count), NOISY, until)], findings[:5]


def stamp(second):
    return f"[{DAY + datetime.timedelta(seconds=second)}]"


def write(name, text):
    with open(name, "w", newline="") as file:
        file.write(text)


def storm():
    """Returns ten matches of the noisy phrase for each second of a day."""
    return "".join(f"{stamp(n)} {NOISY}\n" * 10 for n in range(86400))


def unfinished_codes():
    """Returns a long line of things that are nearly a color code, or nearly the finish text."""
    return "\x1b[" * 2000000 + "1;" * 2000000 + " Burn-in complet" * 500000


def racks():
    rng = random.Random(2)
    chatter = [
        f"{stamp(n * 86400 // LINES)} {rng.choice(PARTS)}: stress pass {n} done, no faults"
        for n in range(LINES)
    ]
    planted = {}
    for board in range(BOARDS):
        lines, counts = list(chatter), collections.Counter()
        for phrase in rng.sample(list(SEVERITIES), rng.randrange(4)):
            for at in rng.sample(range(LINES), rng.randrange(1, 400)):
                form = rng.choice(["{}", "injected {}", "{} (expected)"])
                lines[at] += "; " + form.format(phrase)
                if form == "{}":
                    counts[phrase] += 1
        if board % 5 == 0:  # The clock jumps back and forth.
            rng.shuffle(lines)
        write(f"board{board}.log", "\r\n".join(lines))
        planted[f"board{board}.log"] = counts
    check("racks", catalog_with_contexts(), planted, 300)


def backward_clock():
    write("backward.log", "".join(f"{stamp(-n)} {NOISY}\n" * 10 for n in range(86400)))
    planted = {"backward.log": {NOISY: 864000}}
    check("a storm with a clock that runs backward", catalog_with_contexts(), planted, 1)


def storm_all_day():
    write("day.log", "".join(f"{stamp(n)} {NOISY}\n" for n in range(0, 86400, 20)))
    start, until = "2027-01-06T00:00:00", "2027-01-06T23:59:40"
    check_one_row("a storm all day", catalog_with_contexts(), "day.log", 4320, start, until, 300)


def storm_on_one_line():
    write("one-line.log", stamp(0) + f" {NOISY} injected {NOISY}" * 500000)
    check("a storm on one line", catalog_with_contexts(), {"one-line.log": {NOISY: 500000}}, 300)


def dead_board():
    with open("dead.log", "wb") as file:
        file.write(b"\xff\xfe\x80\x1b[K\x7f" * 2000000 + b"\xff\r\n" * 2000000)
    found = triage("a dead board", catalog_with_contexts(), ["dead.log"], 300, ["the log is blank"])
    assert found == (0, {"dead.log": ("WATCH", [])})


def storm_of_noise():
    """The last line has the finish text, after a long search."""
    fault = f"{NOISY[:2]}\0{NOISY[2:4]}\x1b[1;38:5:1m\x1b[K{NOISY[4:]}\x1b[0m"
    colored = f" {fault} in\x1b(B\x1b[mjected {NOISY}" * 500000
    write("noise.log", f"{stamp(0)}{colored}\n{unfinished_codes()}\nBurn-in\0 complete")
    check("a storm of noise", catalog_with_finish(), {"noise.log": {NOISY: 500000}}, 300)


def hung_board():
    write("hung.log", f"{stamp(0)}{unfinished_codes()}")
    write("done.log", f"{stamp(0)}{unfinished_codes()}\x1b[32me")
    verdicts = {"hung.log": ("WATCH", []), "done.log": ("PASS", [])}
    assert triage("a hung board", catalog_with_finish(), list(verdicts), 300) == (0, verdicts)


def storm_after_a_broken_begin():
    catalog, log = catalog_with_test(), "endless.log"
    write(log, f"EINJ start\n{storm()}")
    notes = ["injection didn't end, 1x from line 1"]
    check("a storm after a broken begin", catalog, {log: {NOISY: 864000}}, 1, notes)
    start, until = "2027-01-06T00:00:00", "2027-01-06T23:59:59"
    check_one_row("the same with a longer window", catalog, log, 864000, start, until, 2, notes)


def storm_taken_back():
    catalog, log = catalog_with_test(), "joined.log"
    write(log, f"{stamp(-1)} {NOISY} EINJ start\n{storm()}EINJ done")
    notes = [f"tests excused 864000x {NOISY}"]
    start = "2027-01-05T23:59:59"
    check_one_row("a storm that's taken back", catalog, log, 1, start, None, 2, notes)


def storm_in_one_run():
    write("ended.log", f"{NOISY} EINJ start\n{storm()}EINJ done {NOISY}")
    notes = [f"tests excused 864000x {NOISY}"]
    check("a storm in one run", catalog_with_test(), {"ended.log": {NOISY: 2}}, 1, notes)


def storms_of_runs():
    catalog = catalog_with_test()
    runs = f" EINJ start EINJ start {NOISY} EINJ done {NOISY} EINJ start EINJ done"
    notes = [
        "injection didn't end, 86400x from line 1",
        f"injection didn't cause {NOISY}, 86400x from line 1",
        f"tests excused 86400x {NOISY}",
    ]
    write("runs.log", "".join(f"{stamp(n)}{runs}\n" for n in range(86400)))
    check("a storm of runs", catalog, {"runs.log": {NOISY: 86400}}, 1, notes)

    write("one-line-runs.log", stamp(0) + runs * 86400)
    check("a storm of runs on one line", catalog, {"one-line-runs.log": {NOISY: 86400}}, 1, notes)


CHECKS = [
    racks,
    backward_clock,
    storm_all_day,
    storm_on_one_line,
    dead_board,
    storm_of_noise,
    hung_board,
    storm_after_a_broken_begin,
    storm_taken_back,
    storm_in_one_run,
    storms_of_runs,
]

if __name__ == "__main__":
    for each in CHECKS:
        each()
