"""Runs a command, and prints its exit code and the most bytes that it held: python3 peak.py COMMAND...

A child's peak starts at its parent's, which is why this is a small program of its own.
"""
import os
import sys

quiet = [(os.POSIX_SPAWN_OPEN, stream, os.devnull, os.O_WRONLY, 0) for stream in (1, 2)]
child = os.posix_spawn(sys.argv[1], sys.argv[1:], os.environ, file_actions=quiet)
_, status, usage = os.wait4(child, 0)
print(os.waitstatus_to_exitcode(status), usage.ru_maxrss * 1024)
