"""Makes hard-linked backups on the real disk, for the scripts in this folder."""
import os
from dataclasses import dataclass


@dataclass(frozen=True)
class File:
    contents: bytes
    time: int = 0
    mode: int = 0o644
    padded_to: int = 0


class Drive:
    def __init__(self, folder):
        self.folder, self.last_name, self.last_files = folder, None, {}

    def back_up(self, name, files, may_link=True):
        """Links what's unchanged, as rsync --link-dest does. Returns the paths stored afresh."""
        stored = []
        for path, file in files.items():
            target = f"{self.folder}/{name}/{path}"
            os.makedirs(os.path.dirname(target), exist_ok=True)
            if may_link and self.last_files.get(path) == file:
                os.link(f"{self.folder}/{self.last_name}/{path}", target)
                continue
            with open(target, "wb") as out:
                out.write(file.contents.ljust(file.padded_to))
            os.chmod(target, file.mode)
            os.utime(target, (file.time, file.time))
            stored.append(path)
        self.last_name, self.last_files = name, dict(files)
        return stored
