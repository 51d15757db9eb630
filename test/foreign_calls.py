#!/usr/bin/env python3
"""A 32-bit job runs as it does alone, and its recording warns that its files are missing."""
import os
import subprocess

from harness import expect, record_command, run, run_tests, skip

# creat("frame", 0600); exit(0)
SOURCE = b"""
.globl _start
_start: mov $8, %eax; mov $name, %ebx; mov $0600, %ecx; int $0x80
        mov $1, %eax; mov $0, %ebx; int $0x80
name:   .asciz "frame"
"""

JOB = os.path.abspath("job")
try:
    run("cc", "-m32", "-nostdlib", "-static", "-xassembler", "-o", JOB, "-", input=SOURCE, check=True)
    run(JOB, check=True)
except (OSError, subprocess.CalledProcessError):
    skip("this machine can't build or run a 32-bit program")


def test_a_32_bit_job():
    expect(record_command(JOB, gaps=["foreign_calls"]).files, [])
    expect(os.listdir(), ["frame"])


run_tests(globals())
