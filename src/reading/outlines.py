"""Outlines a message, so that Stet can decide what moves. It fails on mail that it can't read."""
import codecs
import email
import email.message
import email.utils
import re
import sys

from stet import Outline, Part

from . import link_targets, outline_text, positions
from .limits import ShortHeaders
from .transfer import UNENCODED, SealedForwards, bare_copy, forward_encoding, is_encoded_forward, read_body

MEDIA_TYPE = re.compile(r"\s*([\w.+-]+)\s*/\s*([\w.+-]+)")
XML_PAGES = ("application/xhtml+xml", "image/svg+xml")


def outline(message):
    root = email.message_from_bytes(message, policy=ShortHeaders())
    parts, defects = [], []
    _from_line, _, rest = message.partition(b"\n")
    visit(root, "", message, (len(message) - len(rest), len(message)), parts, defects)
    # Defective mail is copied untouched, whatever its forwards hold.
    if not defects and any(map(is_encoded_forward, root.walk())):
        parts.extend(decoded_forwards(message))
    return Outline(parts, defects)


# Inside `outline`, this would refer to itself and the message. Python frees such a cycle only now
# and then, however large it is.
def visit(part, parent_type, message, bounds, parts, defects):
    """Adds the part and all that it holds to `parts`, and their defects to `defects`."""
    span = positions.span_of(part, message, bounds)
    body = read_body(part)
    described = describe(part, body, parent_type, span)
    parts.append(described)
    defects.extend(type(defect).__name__ for defect in part.defects + body.defects)
    if part.is_multipart():
        for child, child_bounds in zip(part.get_payload(), positions.bounds_of_children(part, message, span)):
            visit(child, described.media_type, message, child_bounds, parts, defects)


def decoded_forwards(message):
    """Yields the parts of each encoded forward, as a program that decodes it first would see them."""
    # This has recursion's limit, but doesn't recurse, or each level would hold a copy of the mail.
    waiting = [(message, 0)]
    while waiting:
        mail, depth = waiting.pop()
        if depth > sys.getrecursionlimit():
            raise RecursionError("the forwards nest too deeply")
        for part in email.message_from_bytes(mail, SealedForwards, policy=ShortHeaders()).walk():
            body = read_body(part)
            described = describe(part, body)
            # What an encoded word spells is read once more, since that may be 7bit in quotes.
            if is_encoded_forward(part) and forward_encoding(bare_copy(part, body.encoding)) not in UNENCODED:
                waiting.append((body.content, depth + 1))
                described = described._replace(content=b"")
            if depth > 0:
                yield described


def describe(part, body, parent_type="", span=None):
    headers = readable_headers(part)
    kind, *later_types = media_types(headers, part.get_default_type())
    name = outline_text.from_header(headers.get_filename(""))
    type_name = outline_text.from_header(email.utils.collapse_rfc2231_value(headers.get_param("name", "")))
    is_container = part.is_multipart()
    return Part(
        media_type=kind,
        later_types=later_types,
        parent_type=parent_type,
        is_marked_attachment=headers.get_content_disposition() == "attachment",
        name=name,
        type_name=type_name,
        other_names=link_targets.other_names(part, [name, type_name]),
        content_ids=link_targets.ids(part),
        locations=link_targets.locations(part),
        transfer_encoding=body.encoding,
        content=body.content,
        text="" if is_container else text_of(part, kind, body.content),
        span=None if is_container else span,
        container_span=span if is_container else None,
    )


def readable_headers(part):
    """Returns the part's Content headers, unfolded and as text."""
    headers = email.message.Message()
    for name, value in part.raw_items():
        if name.lower().startswith("content-"):
            headers[name] = outline_text.from_folded(value)
    return headers


def media_types(headers, default):
    """Returns the part's type, and then any that its later Content-Type headers give."""
    types = [media_type(value) for value in headers.get_all("Content-Type", [])]
    if not types:
        return [default]
    return [types[0] or headers.get_content_type(), *filter(None, types[1:])]


def media_type(value):
    """Leaves out a comment, or a parameter that lacks its semicolon, as mail programs do."""
    match = MEDIA_TYPE.match(outline_text.from_commented_header(value).lower())
    return match and "/".join(match.groups())


def text_of(part, kind, content):
    if not kind.startswith("text/") and kind not in XML_PAGES:
        return ""
    # A browser believes a byte order mark over the header.
    has_mark = content.startswith((codecs.BOM_UTF16_LE, codecs.BOM_UTF16_BE))
    charset = "utf-16" if has_mark else part.get_content_charset()
    return outline_text.searchable(outline_text.from_charset(content, charset))
