"""Runs the built program for the scripts beside this file."""
import contextlib
import os
import re
import subprocess
import tarfile

PROGRAM = os.environ["PROGRAM"]
PORT = int(os.environ["PORT"])
PIECE_SIZE = 256 << 10
IS_ROOT = os.geteuid() == 0


def has_extended_attributes():
    try:
        os.setxattr(".", "user.probe", b"")
        return True
    except OSError:
        print("this disk has no extended attributes, so they aren't compared")
        return False


def entry(name, content=b"", **fields):
    """Returns an archive's entry. The fields are those of a TarInfo."""
    header = tarfile.TarInfo(name)
    header.size = len(content)
    for field, value in fields.items():
        setattr(header, field, value)
    return header.tobuf() + content + bytes(-len(content) % 512)


def write_layer(path, entries):
    with open(path, "wb") as archive:
        archive.writelines(entries)
        archive.write(bytes(1024))
    return path


def run(*arguments, seconds=None):
    """`seconds` limits the processor's time, so that a disk which other scripts keep busy doesn't count."""
    limit = ["sh", "-c", f'ulimit -t {seconds} && exec "$@"', "sh"] if seconds else []
    return subprocess.run([*limit, PROGRAM, *arguments], check=True, stdout=subprocess.PIPE, text=True).stdout


def add(image, archives):
    """Returns the digests of the layers."""
    return run("add", "--store", "store", image, *archives).split()


def pull_arguments(image, into, held=(), port=PORT):
    os.makedirs(f"{into}.held", exist_ok=True)
    for digest in set(held):
        os.link(f"store/layers/{digest}", f"{into}.held/{digest}")
    arguments = ["pull", image, "--server", f"127.0.0.1:{port}", "--into", into, "--held", f"{into}.held"]
    return arguments if IS_ROOT else arguments + ["--unprivileged"]


def pull(image, into, held=(), port=PORT, options=(), seconds=None):
    """Returns the number of names, and the bytes fetched, copied and resumed."""
    summary = run(*pull_arguments(image, into, held, port), *options, seconds=seconds)
    return tuple(map(int, re.findall(r"\d+", summary)))


@contextlib.contextmanager
def server():
    command = [PROGRAM, "serve", "--store", "store", "--listen", f"127.0.0.1:{PORT}"]
    with subprocess.Popen(command, stdout=subprocess.PIPE) as process:
        try:
            assert process.stdout.readline().startswith(b"listening on")
            yield process
        finally:
            process.terminate()
    assert process.returncode == 0
