#!/usr/bin/env python3
"""Gives each output of each command everything that a name can lead to on a real disk."""
import os
import pty
import shutil
import subprocess
import tempfile

from support import SAMPLES, contents, png_size, run, write_png

PROGRAM = os.environ["PROGRAM"]
VOLCANO = f"{SAMPLES}/volcano.png"


def put(path, text):
    with open(path, "w") as file:
        file.write(text)


def start_again():
    os.chdir(tempfile.mkdtemp(dir=TOP))
    write_png("in.png", [bytes([1, 2, 3])])
    shutil.copy(f"{SAMPLES}/volcano.spx", "in.spx")
    put("mine", "x")
    put("empty", "")
    os.mkdir("folder")
    os.link("mine", "hard")
    os.symlink("nodir/new", "astray")
    os.symlink("astray", "further")
    for link, target in [("soft", "mine"), ("softer", "soft"), ("to-empty", "empty"), ("to-new", "new")]:
        os.symlink(target, link)


def files():
    return {name: os.path.isfile(name) and (contents(name), os.stat(name).st_mtime_ns) for name in os.listdir()}


def commands(output):
    """Yields each command line that writes `output`, in a fresh folder. Any other output is "other"."""
    for arguments in [
        ["encode", "in.png", output, "other"],
        ["encode", "in.png", "other", output],
        ["decode", "in.spx", output],
        ["decode", "in.spx", output, "--preview", "other"],
        ["decode", "in.spx", "other", "--preview", output],
    ]:
        start_again()
        yield arguments


def refusal(arguments, exit_code):
    before = files()
    message = run(*arguments, exit_code=exit_code)
    assert files() == before, arguments
    return message


with tempfile.TemporaryDirectory() as TOP:
    for output in ["mine", "hard", "soft", "softer"]:
        for arguments in commands(output):
            message = refusal(arguments, 1)
            assert output in message and "--force" in message, message

            # The refusal comes first, so it's the same with no input to read.
            assert refusal([arguments[0], "missing", *arguments[2:]], 1) == message

            run(*arguments, "--force")
            assert len(contents(output)) > 1, arguments

    # A name that no file can be saved under stops the run, and the other output isn't touched.
    for output in ["nodir/new", "folder/nodir/new", "nodir/../new", "nodir/", "nodir/.", "mine/new", "astray", "further", "folder"]:
        for arguments in commands(output):
            assert output in refusal(arguments, 2)
            put("other", "x")
            assert output in refusal(arguments, 2) and output in refusal([*arguments, "--force"], 2)

    for output in ["new", "folder/new", "empty", "to-new", "to-empty"]:
        for arguments in commands(output):
            run(*arguments)
            assert contents(output), arguments

    _, terminal = pty.openpty()
    for output in ["/dev/null", "/dev/stdout", os.ttyname(terminal)]:
        start_again()
        subprocess.run([PROGRAM, "encode", "in.png", output, "other"], stdout=subprocess.PIPE, check=True)

    # A file that turns up during the run is safe too. The input is more than a pipe holds, so the
    # run has begun to read it by the time that it's all been sent.
    for arguments in commands("late"):
        if arguments[0] == "encode":
            tool = subprocess.Popen([PROGRAM, "encode", "/dev/stdin", *arguments[2:]], stdin=subprocess.PIPE)
            tool.stdin.write(contents("in.png") + bytes(1 << 21))
            put("late", "x")
            tool.stdin.close()
            assert tool.wait() == 1 and contents("late") == b"x" and not os.path.exists("other")

    # A link to an input is the same file under another name.
    start_again()
    os.link("in.png", "hard.png")
    os.symlink("in.png", "soft.png")
    for link in ["hard.png", "soft.png"]:
        assert "would overwrite" in refusal(["encode", "in.png", "other", link], 1)

    # A link to an output that isn't there yet is found out once the first output has been saved.
    start_again()
    assert "would overwrite" in run("encode", VOLCANO, "to-new", "new", "--budget", "50", exit_code=1)
    run("decode", "to-new", "whole.png")
    assert png_size(contents("whole.png")) == (400, 300)

    start_again()
    assert "would overwrite" in run("decode", "in.spx", "to-new", "--preview", "new", exit_code=1)
    run("decode", "in.spx", "whole.png")
    assert contents("new") == contents("whole.png")

    # An output that's sent down a pipe has nothing after it.
    run("encode", VOLCANO, "small.spx", "small.png", "--budget", "100")
    for outputs, expected in [(["/dev/stdout", "other.png"], "small.spx"), (["other.spx", "/dev/stdout"], "small.png")]:
        piped = subprocess.check_output([PROGRAM, "encode", VOLCANO, *outputs, "--budget", "100"])
        assert piped == contents(expected), piped[-80:]
