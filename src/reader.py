"""The Python side of reader.stet. Each of its three jobs has a module in reading/.

- messages.py finds where a mailbox's messages lie.
- outlines.py describes a message's parts, with the help of positions.py and link_targets.py.
- labels.py reads the headers and names that filters and lists go by.

Outlines and labels decode text differently on purpose, in outline_text.py and label_text.py. They
share header_syntax.py, transfer.py and limits.py.
"""
import contextlib

from reading.labels import headers, names
from reading.messages import find_messages
from reading.outlines import outline

__all__ = ["find_messages", "outline", "headers", "names"]

# Calls come on several threads, and glibc would give each a heap that keeps a large message's worth
# of free memory. This has them share one. Other systems have no such setting.
M_ARENA_MAX = -8
with contextlib.suppress(ImportError, AttributeError, OSError, TypeError):
    import ctypes  # This needs libffi, which a machine may lack.

    ctypes.CDLL(None).mallopt(M_ARENA_MAX, 1)
