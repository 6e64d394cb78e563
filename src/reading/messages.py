"""Finds where each message lies in a mailbox."""
import io
import mailbox
import os

from stet import Extent


class LentFile(io.RawIOBase):
    """A file that Stet reads for us."""

    def __init__(self, read):
        self.read_from = read
        self.position = 0

    def readable(self):
        return True

    def seekable(self):
        return True

    def seek(self, offset, whence=os.SEEK_SET):
        self.position = offset + {os.SEEK_SET: 0, os.SEEK_CUR: self.position}[whence]
        return self.position

    def readinto(self, buffer):
        data = self.read_from(self.position, len(buffer))
        buffer[:len(data)] = data
        self.position += len(data)
        return len(data)


class LentMailbox(mailbox.mbox):
    """mailbox.mbox has no public way to take an open file, or to say where a message lies."""

    def __init__(self, read):
        super().__init__(os.devnull, create=False)
        self._file.close()
        self._file = io.BufferedReader(LentFile(read), buffer_size=1 << 20)

    def extents(self):
        return [Extent(*self._lookup(key)) for key in self.keys()]


def find_messages(read):
    return LentMailbox(read).extents()
