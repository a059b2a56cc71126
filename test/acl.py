# POSIX ACLs for the scripts here, on machines that have no setfacl.
#
#   acl.py set PATH ENTRIES      as in u::6,u:1234:4,g::0,m::4,o::0
#   acl.py default PATH ENTRIES  the same, for what's created in a folder
#   acl.py show PATH...          each one's owner, group, mode and ACL
#   acl.py readers PATH          who may read it apart from its owner, one on each line
import errno
import os
import struct
import sys

ACCESS, DEFAULT = "system.posix_acl_access", "system.posix_acl_default"
OWNER, USER, OWN_GROUP, GROUP, MASK, OTHER = 1, 2, 4, 8, 16, 32
ENTRY, VERSION, NO_ID, READ = "<HHI", 2, 0xFFFFFFFF, 4


def write(path, attribute, text):
    value = struct.pack("<I", VERSION)
    for entry in text.split(","):
        kind, who, rights = entry.split(":")
        tags = {"u": USER, "g": GROUP} if who else {"u": OWNER, "g": OWN_GROUP, "m": MASK, "o": OTHER}
        value += struct.pack(ENTRY, tags[kind], int(rights), int(who or NO_ID))
    os.setxattr(path, attribute, value)


def entries(path):
    try:
        return list(struct.iter_unpack(ENTRY, os.getxattr(path, ACCESS)[4:]))
    except OSError as error:
        if error.errno != errno.ENODATA:
            raise
        return []


def readers(path):
    stat = os.stat(path)
    if stat.st_mode & READ:
        yield "everyone"

    # If a file has an ACL, its mode's group bits are the mask, which limits every user and group.
    if not stat.st_mode >> 3 & READ:
        return
    for tag, rights, who in entries(path) or [(OWN_GROUP, READ, NO_ID)]:
        names = {USER: f"u:{who}", GROUP: f"g:{who}", OWN_GROUP: f"g:{stat.st_gid}"}
        if tag in names and rights & READ:
            yield names[tag]


command, *arguments = sys.argv[1:]
if command == "show":
    for path in arguments:
        stat = os.stat(path)
        print(path, stat.st_uid, stat.st_gid, oct(stat.st_mode), entries(path))
elif command == "readers":
    for name in readers(arguments[0]):
        print(name)
else:
    write(arguments[0], {"set": ACCESS, "default": DEFAULT}[command], arguments[1])
