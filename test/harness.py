"""Runs the built program for the scripts beside this file."""
import contextlib
import os
import re
import subprocess
import tarfile
import tempfile

PROGRAM = os.environ["PROGRAM"]
PORT = int(os.environ["PORT"])
PIECE_SIZE = 256 << 10
IS_ROOT = os.geteuid() == 0


def accepts_attribute(name, value):
    with tempfile.NamedTemporaryFile(dir=".") as probe:
        try:
            os.setxattr(probe.name, name, value)
            return True
        except OSError:
            return False


def has_extended_attributes():
    if accepts_attribute("user.probe", b""):
        return True
    print("this disk has no extended attributes, so they aren't compared")
    return False


def pax_records(extended):
    """Returns the pax records that give an entry these extended attributes."""
    return {f"SCHILY.xattr.{name}": os.fsdecode(value) for name, value in extended.items()}


def entry(name, content=b"", extended=None, **fields):
    """Returns an archive's entry. The fields are those of a TarInfo."""
    header = tarfile.TarInfo(name)
    header.size = len(content)
    for field, value in fields.items():
        setattr(header, field, value)
    header.pax_headers.update(pax_records(extended or {}))
    return header.tobuf() + content + bytes(-len(content) % 512)


def write_layer(path, entries):
    with open(path, "wb") as archive:
        archive.writelines(entries)
        archive.write(bytes(1024))
    return path


def limited(seconds, open_files=None):
    """Returns a wrapper that sets limits. It's the processor's time that counts, and not a busy disk's."""
    limits = f"ulimit -t {seconds}" + (f" && ulimit -n {open_files}" if open_files else "")
    return ["sh", "-c", f'{limits} && exec "$@"', "sh"]


def run(*arguments, wrapper=()):
    """`wrapper` is a command that starts the program."""
    return subprocess.check_output([*wrapper, PROGRAM, *arguments], text=True)


def add(image, archives):
    """Returns the digests of the layers."""
    return run("add", "--store", "store", image, *archives).split()


def pull_arguments(image, into, options=(), port=PORT):
    arguments = ["pull", image, "--server", f"127.0.0.1:{port}", "--into", into, *options]
    return arguments if IS_ROOT or "--unprivileged" in options else arguments + ["--unprivileged"]


def counts_in(summary):
    """Returns the number of names, and the bytes fetched, copied and resumed."""
    match = re.fullmatch(r"(\d+) names: (\d+) bytes fetched, (\d+) copied, (\d+) resumed\n", summary)
    assert match, summary
    return tuple(map(int, match.groups()))


def pull(image, into, options=(), port=PORT, wrapper=()):
    """Returns the counts of a pull that has to succeed."""
    return counts_in(run(*pull_arguments(image, into, options, port), wrapper=wrapper))


def refusal(image, into, options=()):
    """Returns the message of a pull that has to fail, and must neither make nor remove a rootfs."""
    had_tree = os.path.exists(f"{into}/rootfs")
    refused = subprocess.run([PROGRAM, *pull_arguments(image, into, options)], capture_output=True, text=True)
    assert refused.returncode == 1 and os.path.exists(f"{into}/rootfs") == had_tree, refused
    return refused.stderr


@contextlib.contextmanager
def server():
    command = [PROGRAM, "serve", "--store", "store", "--listen", f"127.0.0.1:{PORT}"]
    with subprocess.Popen(command, stdout=subprocess.PIPE) as process:
        try:
            assert process.stdout.readline().startswith(b"listening on")
            yield process
        finally:
            process.terminate()
    assert process.returncode == 0


def run_checks(*checks):
    """Runs each in a new folder, with a store and a server of its own, so that none can rely on another."""
    top = os.getcwd()
    for check in checks:
        os.mkdir(check.__name__)
        os.chdir(check.__name__)
        with server():
            check()
        os.chdir(top)
