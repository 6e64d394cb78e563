"""The Python side of reader.stet."""
import codecs
import contextlib
import email
import email.message
import email.utils
import re
import sys

from stet import Outline, Part, Span

from reading import link_targets, outline_text
from reading.header_syntax import as_read
from reading.limits import ShortHeaders
from reading.transfer import UNENCODED, SealedForwards, is_encoded_forward, transfer_encoding
from reading.labels import headers, names
from reading.messages import find_messages

# The email module ends a line at CR, LF or both, so these do too.
LINE = re.compile(rb"[^\r\n]*(?:\r\n|\r|\n|\Z)")
MEDIA_TYPE = re.compile(r"\s*([\w.+-]+)\s*/\s*([\w.+-]+)")
XML_PAGES = ("application/xhtml+xml", "image/svg+xml")

# Calls come on several threads, and glibc would give each a heap that keeps a large message's worth
# of free memory. This has them share one. Other systems have no such setting.
M_ARENA_MAX = -8
with contextlib.suppress(ImportError, AttributeError, OSError, TypeError):
    import ctypes  # This needs libffi, which a machine may lack.

    ctypes.CDLL(None).mallopt(M_ARENA_MAX, 1)


def outline(message):
    root = email.message_from_bytes(message, policy=ShortHeaders())
    parts, defects = [], []
    _from_line, _, rest = message.partition(b"\n")
    visit(root, "", message, (len(message) - len(rest), len(message)), parts, defects)
    # Defective mail is copied untouched, whatever its forwards hold.
    if not defects and any(map(is_encoded_forward, root.walk())):
        parts.extend(decoded_forwards(message))
    return Outline(parts, defects)


# Inside `outline`, this would refer to itself and the message. Python frees such a cycle only now
# and then, however large it is.
def visit(part, parent_type, message, bounds, parts, defects):
    """Adds the part and all that it holds to `parts`, and their defects to `defects`."""
    span = bounds and split_headers(message, *bounds)
    described = describe(part, parent_type, message, span)
    parts.append(described)
    # Decoding finds more defects, so this has to come after `describe`.
    defects.extend(type(defect).__name__ for defect in part.defects)
    if part.is_multipart():
        for child, child_bounds in zip(part.get_payload(), bounds_of_children(part, message, span)):
            visit(child, described.media_type, message, child_bounds, parts, defects)


def decoded_forwards(message):
    """Yields the parts of each encoded forward, as a program that decodes it first would see them."""
    # This has recursion's limit, but doesn't recurse, or each level would hold a copy of the mail.
    waiting = [(message, 0)]
    while waiting:
        mail, depth = waiting.pop()
        if depth > sys.getrecursionlimit():
            raise RecursionError("the forwards nest too deeply")
        for part in email.message_from_bytes(mail, SealedForwards, policy=ShortHeaders()).walk():
            described = describe(part, "", mail, None)
            if is_encoded_forward(part):
                waiting.append((described.content, depth + 1))
                described = described._replace(content=b"")
            if depth > 0:
                yield described


# The email module doesn't say where a part was, and doesn't write one back exactly as it read it.
# So we find the positions here, and `describe` checks them against what the module read.
def split_headers(message, start, end):
    for line in LINE.finditer(message, start, end):
        if not line.group().strip(b"\r\n"):
            return Span(start, line.start(), line.end(), end)


def bounds_of_children(part, message, span):
    """Returns each child's start and end, or None for each if they can't be told."""
    count = len(part.get_payload())
    bounds = []
    if span and transfer_encoding(part) in UNENCODED:
        if part.get_content_type() in ("message/rfc822", "message/global"):
            bounds = [(span.body, span.end)]
        elif part.get_content_maintype() == "multipart":
            bounds = between_boundaries(message, span, part.get_boundary())
    return bounds if len(bounds) == count else [None] * count


def between_boundaries(message, span, boundary):
    delimiter = re.compile(re.escape(b"--" + as_read(boundary)) + rb"(--)?[ \t]*(?:\r\n|\r|\n|\Z)")
    bounds, start = [], None
    for line in delimiter.finditer(message, span.body, span.end):
        at = line.start()
        if message[at - 1] not in b"\r\n":
            continue
        # Two boundaries in a row have no part between them.
        if start is not None and start < at:
            # The line break before a boundary belongs to the boundary.
            bounds.append((start, at - (2 if message.endswith(b"\r\n", start, at) else 1)))
        if line.group(1):
            break
        start = line.end()
    return bounds


def describe(part, parent_type, message, span):
    headers = readable_headers(part)
    types = [media_type(value) for value in headers.get_all("Content-Type", [])]
    kind = (types[0] or headers.get_content_type()) if types else part.get_default_type()
    encoding = transfer_encoding(part)
    content, text, container_span = b"", "", None
    if part.is_multipart():
        span, container_span = None, span
    else:
        # With no transfer encoding, the module gives the body's bytes just as it read them.
        del part["Content-Transfer-Encoding"]
        if span and message[span.body:span.end] != part.get_payload(decode=True):
            span = None
        part["Content-Transfer-Encoding"] = encoding
        content = part.get_payload(decode=True)
        if kind.startswith("text/") or kind in XML_PAGES:
            # A browser believes a byte order mark over the header.
            has_mark = content.startswith((codecs.BOM_UTF16_LE, codecs.BOM_UTF16_BE))
            text = outline_text.searchable(outline_text.from_charset(content, "utf-16" if has_mark else part.get_content_charset()))

    name = outline_text.from_header(headers.get_filename(""))
    type_name = outline_text.from_header(email.utils.collapse_rfc2231_value(headers.get_param("name", "")))
    return Part(
        media_type=kind,
        later_types=[later for later in types[1:] if later],
        parent_type=parent_type,
        is_marked_attachment=headers.get_content_disposition() == "attachment",
        name=name,
        type_name=type_name,
        other_names=link_targets.other_names(part, [name, type_name]),
        content_ids=link_targets.ids(part),
        locations=link_targets.locations(part),
        transfer_encoding=encoding,
        content=content,
        text=text,
        span=span,
        container_span=container_span,
    )


# The email module takes a comment, or a parameter that lacks its semicolon, as part of the value.
# Mail programs don't, so these two leave them out.
def media_type(value):
    match = MEDIA_TYPE.match(outline_text.from_commented_header(value).lower())
    return match and "/".join(match.groups())


def readable_headers(part):
    """Returns the part's Content headers, unfolded and as text."""
    headers = email.message.Message()
    for name, value in part.raw_items():
        if name.lower().startswith("content-"):
            headers[name] = outline_text.from_folded(value)
    return headers
