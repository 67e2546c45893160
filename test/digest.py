"""Prints a hash of the names and contents of all that's in a folder: python3 digest.py FOLDER"""
import hashlib
import pathlib
import sys

top = pathlib.Path(sys.argv[1])
digest = hashlib.sha256()
for name in sorted(str(path.relative_to(top)) for path in top.rglob("*")):
    contents = (top / name).read_bytes().hex() if (top / name).is_file() else "folder"
    digest.update(f"{name}\0{contents}\0".encode())
print(digest.hexdigest()[:32])
