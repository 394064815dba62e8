#!/usr/bin/env python3
"""Runs the built program, $PROGRAM, on a day's logs from several racks, and on fault storms.

It checks the four rules of SPEC.md on the printed report, against the faults that it planted.
"""
import collections
import datetime
import os
import random
import re
import subprocess
import sys
import time

BOARDS = int(sys.argv[1]) if len(sys.argv) > 1 else 200
LINES = int(sys.argv[2]) if len(sys.argv) > 2 else 8640
DAY = datetime.datetime(2027, 1, 6)
FINDING = re.compile(r"  (critical|warning|info) +(\S+)Z +(\d+)x +line \d+ +(.*?)(?: \(until (\S+)Z\))?")

rng = random.Random(1)
parts = ["EDAC", "nvme", "pcieport", "mce", "ipmi", "ixgbe", "thermal", "ACPI"]
severities = {
    f"{rng.choice(parts)}: fault {n:03}": rng.choice(["critical"] + ["warning"] * 4 + ["info"] * 5)
    for n in range(800)
}
phrases = list(severities)


def triage(what, logs, window, notes=None):
    """Returns the exit code, and each board's verdict and findings. Checks any notes given."""
    began = time.monotonic()
    run = subprocess.run(
        [os.environ["PROGRAM"], "-c", "faults", "-w", f"{window}s", *logs],
        capture_output=True, text=True, timeout=120,
    )
    megabytes = sum(map(os.path.getsize, logs)) / 1e6
    print(f"{what}: {megabytes:.0f} MB in {time.monotonic() - began:.2f} s")
    assert run.stderr == "", run.stderr

    boards = {}
    for section in run.stdout.split("\n\n")[:-1]:
        heading, *rows = section.split("\n")
        verdict, name = heading.split(" ")
        findings = [found.groups() for found in map(FINDING.fullmatch, rows) if found]
        assert bool(findings) <= sum(row.startswith("  > ") for row in rows) <= 5, name
        if notes is not None:
            assert [row[8:] for row in rows if row.startswith("  note: ")] == notes, name
        boards[name] = verdict, findings
    return run.returncode, boards


def check(what, planted, window, notes=None):
    """Takes each log's count of unexcused matches for each phrase, and returns the boards."""
    code, boards = triage(what, list(planted), window, notes)
    assert boards.keys() == planted.keys()
    for name, (verdict, findings) in boards.items():
        counts, starts = collections.Counter(), collections.defaultdict(list)
        for severity, start, count, phrase, _ in findings:
            assert severity == severities[phrase], (name, phrase)
            counts[phrase] += int(count)
            starts[phrase].append(datetime.datetime.fromisoformat(start))
        assert counts == planted[name], name

        for times in map(sorted, starts.values()):
            assert all((b - a).total_seconds() >= window for a, b in zip(times, times[1:])), name

        seen = {severities[phrase] for phrase in counts}
        assert verdict == ("FAIL" if "critical" in seen else "WATCH" if "warning" in seen else "PASS")
    assert code == any(verdict == "FAIL" for verdict, _ in boards.values())
    return boards


def check_one_row(what, log, count, start, until, window, notes=None):
    """Checks that the noisy phrase has one row, with these times."""
    _, findings = check(what, {log: {noisy: count}}, window, notes)[log]
    assert findings == [(severities[noisy], start, str(count), noisy, until)], findings[:5]


def stamp(second):
    return f"[{DAY + datetime.timedelta(seconds=second)}]"


def write(name, text):
    with open(name, "w", newline="") as file:
        file.write(text)


write("faults", "".join(
    f"{severity}: {phrase}\nbenign: injected {phrase}\nbenign: {phrase} (expected)\n"
    for phrase, severity in severities.items()
))

stamps = [stamp(n * 86400 // LINES) for n in range(LINES)]
chatter = [f"{at} {rng.choice(parts)}: stress pass {n} done, no faults" for n, at in enumerate(stamps)]
planted = {}
for board in range(BOARDS):
    lines, counts = list(chatter), collections.Counter()
    for phrase in rng.sample(phrases, rng.randrange(4)):
        for at in rng.sample(range(LINES), rng.randrange(1, 400)):
            form = rng.choice(["{}", "injected {}", "{} (expected)"])
            lines[at] += "; " + form.format(phrase)
            if form == "{}":
                counts[phrase] += 1
    if board % 5 == 0:  # The clock jumps back and forth.
        rng.shuffle(lines)
    write(f"board{board}.log", "\r\n".join(lines))
    planted[f"board{board}.log"] = counts
check("racks", planted, 300)

noisy = phrases[0]
write("backward.log", "".join(f"{stamp(-n)} {noisy}\n" * 10 for n in range(86400)))
check("a storm with a clock that runs backward", {"backward.log": {noisy: 864000}}, 1)

write("day.log", "".join(f"{stamp(n)} {noisy}\n" for n in range(0, 86400, 20)))
check_one_row("a storm all day", "day.log", 4320, "2027-01-06T00:00:00", "2027-01-06T23:59:40", 300)

write("one-line.log", stamp(0) + f" {noisy} injected {noisy}" * 500000)
check("a storm on one line", {"one-line.log": {noisy: 500000}}, 300)

with open("dead.log", "wb") as file:
    file.write(b"\xff\xfe\x80\x1b[K\x7f" * 2000000 + b"\xff\r\n" * 2000000)
assert triage("a dead board", ["dead.log"], 300, ["the log is blank"]) == (0, {"dead.log": ("WATCH", [])})

# From here on, a log has to hold the finish text. The last line has it, after a long search.
with open("faults", "a") as file:
    file.write("finish: Burn-in complete\n")
colored = f" {noisy[:2]}\0{noisy[2:4]}\x1b[1;38:5:1m\x1b[K{noisy[4:]}\x1b[0m in\x1b(B\x1b[mjected {noisy}" * 500000
unfinished_codes = "\x1b[" * 2000000 + "1;" * 2000000 + " Burn-in complet" * 500000
write("noise.log", f"{stamp(0)}{colored}\n{unfinished_codes}\nBurn-in\0 complete")
check("a storm of noise", {"noise.log": {noisy: 500000}}, 300)

write("hung.log", f"{stamp(0)}{unfinished_codes}")
write("done.log", f"{stamp(0)}{unfinished_codes}\x1b[32me")
verdicts = {"hung.log": ("WATCH", []), "done.log": ("PASS", [])}
assert triage("a hung board", list(verdicts), 300) == (0, verdicts)

# From here on, every phrase names a test, and the noisy one is expected in it.
write("faults", "test: injection\nbegin: EINJ start\nend: EINJ done\n" + "".join(
    f"{'warning' if phrase == noisy else severity}: {phrase}\n"
    f"{'expect' if phrase == noisy else 'during'}: injection\n"
    for phrase, severity in severities.items()
))
severities[noisy] = "warning"

storm = "".join(f"{stamp(n)} {noisy}\n" * 10 for n in range(86400))
write("endless.log", f"EINJ start\n{storm}")
notes = ["injection didn't end, 1x from line 1"]
check("a storm after a broken begin", {"endless.log": {noisy: 864000}}, 1, notes)
start, until = "2027-01-06T00:00:00", "2027-01-06T23:59:59"
check_one_row("the same with a longer window", "endless.log", 864000, start, until, 2, notes)

write("joined.log", f"{stamp(-1)} {noisy} EINJ start\n{storm}EINJ done")
notes = [f"tests excused 864000x {noisy}"]
check_one_row("a storm that's taken back", "joined.log", 1, "2027-01-05T23:59:59", None, 2, notes)

write("ended.log", f"{noisy} EINJ start\n{storm}EINJ done {noisy}")
notes = [f"tests excused 864000x {noisy}"]
check("a storm in one run", {"ended.log": {noisy: 2}}, 1, notes)

runs = f" EINJ start EINJ start {noisy} EINJ done {noisy} EINJ start EINJ done"
notes = [
    "injection didn't end, 86400x from line 1",
    f"injection didn't cause {noisy}, 86400x from line 1",
    f"tests excused 86400x {noisy}",
]
write("runs.log", "".join(f"{stamp(n)}{runs}\n" for n in range(86400)))
check("a storm of runs", {"runs.log": {noisy: 86400}}, 1, notes)

write("runs-on-one-line.log", stamp(0) + runs * 86400)
check("a storm of runs on one line", {"runs-on-one-line.log": {noisy: 86400}}, 1, notes)
