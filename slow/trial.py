#!/usr/bin/env python3
"""Measures how far converged answers are from the value that the rounds approach.

README.md quotes the figures. It takes about seven minutes on four cores:

    stet build && slow/trial.py tmp/main
"""
import os
import subprocess
import sys
from concurrent.futures import ThreadPoolExecutor

PROGRAM = sys.argv[1]
PERCENTS = [10, 5, 2, 1, 0.5, 0.1]
FINEST_SEGMENTS = 16384

# Each dipole is one meter long, and is given by its length in wavelengths and in radii. No two have
# the same length, so that few resonances fall between them.
THICKNESSES = [200, 500, 1000, 2000, 5000, 10_000, 30_000, 100_000]
DIPOLES = [(0.02 * 600 ** (i / 1999), THICKNESSES[i % 8]) for i in range(2000)]


def run(dipole, *options):
    """Returns whether it converged, and each round's impedance."""
    wavelengths, radii = dipole
    command = [PROGRAM, "-l", "1", "-r", str(1 / radii), *options, str(299.792458 * wavelengths)]
    result = subprocess.run(command, capture_output=True, text=True)
    assert result.returncode in (0, 1), result.stderr
    rows = [line.split() for line in result.stdout.splitlines() if line.startswith("    ")][1:]
    return result.returncode == 0, [complex(float(row[2]), float(row[3])) for row in rows]


def approached(dipole):
    """The error at the tips halves with the segments, so two fine solves give the limit."""
    _, rounds = run(dipole, "-t", "1e-20ohm", "-m", str(dipole[1] / FINEST_SEGMENTS))
    return 2 * rounds[-1] - rounds[-2]


def error_in_allowances(answer, limit, percent):
    floor = min(answer.real, max(100, answer.real / 10))
    error = answer - limit
    share = max(abs(error.real) / answer.real, abs(error.imag) / max(abs(answer.imag), floor))
    return share / (percent / 100)


with ThreadPoolExecutor(os.cpu_count()) as pool:
    limits = list(pool.map(approached, DIPOLES))
    for percent in PERCENTS:
        results = pool.map(lambda dipole: run(dipole, "-t", f"{percent}%"), DIPOLES)
        errors = [
            (error_in_allowances(rounds[-1], limit, percent), dipole)
            for dipole, limit, (has_converged, rounds) in zip(DIPOLES, limits, results)
            if has_converged
        ]
        worst, (wavelengths, radii) = max(errors)
        outside = sum(error > 1 for error, _ in errors)
        print(
            f"{percent}%: {len(errors)} converged, and {outside} of them are outside the allowance."
            f" The worst is off by {worst:.2f} times it, at {wavelengths:.6g} wavelengths"
            f" and {radii} radii.",
            flush=True,
        )
