"""Runs the planner while watching its memory, for the scripts that give it a hopeless plan."""
import os
import subprocess
import sys
import tempfile
import time


def resident_bytes(process):
    with open(f"/proc/{process.pid}/statm") as file:
        return int(file.read().split()[1]) * os.sysconf("SC_PAGE_SIZE")


def run_within(max_resident_bytes, command, folder=None):
    """Returns the command's exit code, output and errors. If it takes more memory than it's
    allowed, it's stopped before the machine runs short, and the script fails."""
    with tempfile.TemporaryFile("w+") as out, tempfile.TemporaryFile("w+") as errors:
        process = subprocess.Popen(command, cwd=folder, stdout=out, stderr=errors)
        while process.poll() is None:
            if resident_bytes(process) > max_resident_bytes:
                process.kill()
                sys.exit("the program went on allocating")
            time.sleep(0.02)
        out.seek(0)
        errors.seek(0)
        return process.returncode, out.read(), errors.read()
