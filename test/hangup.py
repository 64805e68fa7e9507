#!/usr/bin/env python3
"""Closes a real terminal in the middle of a survey, with each of its outputs there or in a file."""
import fcntl
import os
import signal
import subprocess
import termios

plan = os.path.join(os.path.dirname(os.path.abspath(__file__)), "..", "examples", "plan.json")
turnaround = "07:15:00  TO THE CLIMBERS: it's turnaround time. Come down now.\n"
with open("deaf.json", "w") as file:
    file.write('{"summit": {"loss_percent": 100}}')


def command(conditions, speed):
    return [os.environ["PROGRAM"], plan, *conditions, "--speed", str(speed)]


def take_terminal():
    signal.signal(signal.SIGHUP, signal.SIG_DFL)  # This script may be running under nohup.
    signal.signal(signal.SIGINT, signal.SIG_DFL)
    fcntl.ioctl(0, termios.TIOCSCTTY, 0)


def start_and_hang_up(arguments, out=None, err=None):
    """Closes the terminal once the heading is out. An output that's not given goes to it."""
    window, terminal = os.openpty()
    survey = subprocess.Popen(
        arguments,
        stdin=terminal,
        stdout=out or terminal,
        stderr=err or terminal,
        start_new_session=True,
        preexec_fn=take_terminal,
    )
    os.close(terminal)
    os.read(survey.stdout.fileno() if out else window, 1)
    os.close(window)
    return survey


def finish(survey):
    try:
        out, err = survey.communicate(timeout=60)
    finally:
        survey.kill()
    return survey.returncode, (out or b"").decode(), (err or b"").decode()


# With its output elsewhere, the survey is just as usual.
for conditions, code, speed in [([], 0, 1500), (["deaf.json"], 1, 3000)]:
    usual = subprocess.run(command(conditions, 100000), capture_output=True, text=True).stdout
    ending = finish(start_and_hang_up(command(conditions, speed), out=subprocess.PIPE))
    assert ending == (code, usual[1:], ""), ending

# With its output on the terminal, the call goes to standard error.
deaf_day = command(["deaf.json"], 3000)
code, _, err = finish(start_and_hang_up(deaf_day, err=subprocess.PIPE))
assert code == 3 and err.startswith(turnaround + "summit: the output is incomplete"), (code, err)

# With both on the terminal, only the exit code is left.
code, _, _ = finish(start_and_hang_up(deaf_day))
assert code == 3, code

# The same goes for both in a pipe, whose reader ends with the terminal.
survey = start_and_hang_up(deaf_day, out=subprocess.PIPE, err=subprocess.STDOUT)
survey.stdout.close()
assert survey.wait(timeout=60) == 3, survey.returncode

# Ctrl-C and a request to terminate still end it.
for request in [signal.SIGINT, signal.SIGTERM]:
    survey = start_and_hang_up(command([], 1), out=subprocess.PIPE)
    survey.send_signal(request)
    code, out, _ = finish(survey)
    assert code == -request and "Interrupted." in out, (code, out)
