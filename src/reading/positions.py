"""Finds where each part lies in its message.

The email module doesn't say where a part was, and doesn't write one back exactly as it read it. So
we find the positions here, and check them against what the module read.
"""
import re

from stet import Span

from .header_syntax import as_read
from .transfer import UNENCODED, bare_copy, transfer_encoding

# The email module ends a line at CR, LF or both, so these do too.
LINE = re.compile(rb"[^\r\n]*(?:\r\n|\r|\n|\Z)")


def span_of(part, message, bounds):
    """Returns the span of a part whose start and end are `bounds`, or None if it can't be told."""
    span = bounds and split_headers(message, *bounds)
    if not span or part.is_multipart():
        return span
    body_as_read = bare_copy(part, "binary").get_payload(decode=True)
    return span if message[span.body:span.end] == body_as_read else None


def split_headers(message, start, end):
    for line in LINE.finditer(message, start, end):
        if not line.group().strip(b"\r\n"):
            return Span(start, line.start(), line.end(), end)


def bounds_of_children(part, message, span):
    """Returns each child's start and end, or None for each if they can't be told."""
    count = len(part.get_payload())
    bounds = []
    if span and transfer_encoding(part) in UNENCODED:
        if part.get_content_type() in ("message/rfc822", "message/global"):
            bounds = [(span.body, span.end)]
        elif part.get_content_maintype() == "multipart":
            bounds = between_boundaries(message, span, part.get_boundary())
    return bounds if len(bounds) == count else [None] * count


def between_boundaries(message, span, boundary):
    delimiter = re.compile(re.escape(b"--" + as_read(boundary)) + rb"(--)?[ \t]*(?:\r\n|\r|\n|\Z)")
    bounds, start = [], None
    for line in delimiter.finditer(message, span.body, span.end):
        at = line.start()
        if message[at - 1] not in b"\r\n":
            continue
        # Two boundaries in a row have no part between them.
        if start is not None and start < at:
            # The line break before a boundary belongs to the boundary.
            bounds.append((start, at - (2 if message.endswith(b"\r\n", start, at) else 1)))
        if line.group(1):
            break
        start = line.end()
    return bounds
