#!/usr/bin/env python3
"""Edits a service's file, with and without the right to give files away."""
import errno
import os
import shutil
import struct
import subprocess
import sys
from pathlib import Path

from harness import run

SERVICE = 1234
NO_CHOWN = ["setpriv", "--bounding-set=-chown"]
FILE = Path("prod.toml")

if os.geteuid() != 0 or not shutil.which("setpriv") or subprocess.run([*NO_CHOWN, "true"]).returncode:
    Path(os.environ["SKIP_FILE"]).write_text("this takes root and setpriv")
    sys.exit()


def edit(launcher, mode, acl=None):
    """Returns the exit code, and then the file's text, owner and mode."""
    FILE.unlink(missing_ok=True)
    FILE.write_text("timeout = 5")
    os.chown(FILE, SERVICE, os.getegid())
    FILE.chmod(mode)
    if acl:
        entries = b"".join(struct.pack("<HHi", *entry) for entry in acl)
        os.setxattr(FILE, "system.posix_acl_access", struct.pack("<I", 2) + entries)
    result = run("set", "prod", "timeout", "7", launcher=launcher)
    assert result.returncode == 0 or "prod.toml: wasn't edited, since its owner" in result.stderr, result
    assert sorted(os.listdir()) == ["order.toml", "prod.toml", "schema.toml"], os.listdir()
    return result.returncode, FILE.read_text(), FILE.stat().st_uid, FILE.stat().st_mode & 0o7777


Path("order.toml").write_text('prod = ["prod.toml"]')
Path("schema.toml").write_text('timeout = "integer"')

assert edit([], 0o660) == (0, "timeout = 7", SERVICE, 0o660)
assert edit([], 0o7664) == (0, "timeout = 7", SERVICE, 0o664)
assert edit(NO_CHOWN, 0o664) == (0, "timeout = 7", 0, 0o664)
assert edit(NO_CHOWN, 0o660) == (1, "timeout = 5", SERVICE, 0o660)


def acl(user, user_rights, group_rights, named_group_rights):
    """The mode is 664 whatever these are, since its group's bits show the mask."""
    owner, named_user, group, named_group, mask, others = 1, 2, 4, 8, 16, 32
    return [
        (owner, 6, -1),
        (named_user, user_rights, user),
        (group, group_rights, -1),
        (named_group, named_group_rights, 60),
        (mask, 6, -1),
        (others, 4, -1),
    ]


# Once the service isn't the owner, an ACL's other entries may apply to it.
try:
    assert edit(NO_CHOWN, 0o664, acl(4321, 0, 6, 4)) == (0, "timeout = 7", 0, 0o664)
    for entries in [acl(SERVICE, 0, 6, 4), acl(4321, 6, 0, 4), acl(4321, 6, 6, 0)]:
        assert edit(NO_CHOWN, 0o664, entries) == (1, "timeout = 5", SERVICE, 0o664), entries
        assert edit([], 0o664, entries) == (0, "timeout = 7", SERVICE, 0o664), entries
except OSError as error:
    if error.errno != errno.ENOTSUP:
        raise
    Path(os.environ["SKIP_FILE"]).write_text("this disk has no ACLs, so those weren't tried")
