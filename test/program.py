"""Helpers for the other scripts, which write a journal and run the built program on it."""
import json
import os
import subprocess


def write_journal(entries):
    with open("journal", "w") as journal:
        journal.writelines(json.dumps(entry, separators=(",", ":")) + "\n" for entry in entries)


def measure(as_json, from_stdin):
    """Returns the exit code, the number of statements, their bytes, and the peak memory in bytes."""
    command = [os.environ["PROGRAM"]] + ["--json"] * as_json
    with subprocess.Popen(["cat", "journal" if from_stdin else os.devnull], stdout=subprocess.PIPE) as cat:
        with subprocess.Popen(
            command + ["-" if from_stdin else "journal"], stdin=cat.stdout, stdout=subprocess.PIPE
        ) as run:
            # Each statement ends with one of these, and a piece ends at the end of a line.
            last_row = b'"allowance_left"' if as_json else b"Allowance left"
            statements = size = 0
            while piece := run.stdout.read(1 << 20) + run.stdout.readline():
                statements += piece.count(last_row)
                size += len(piece)
            _, status, usage = os.wait4(run.pid, 0)
            run.returncode = os.waitstatus_to_exitcode(status)
    return run.returncode, statements, size, usage.ru_maxrss * 1024
