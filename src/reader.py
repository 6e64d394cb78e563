"""The Python side of reader.stet."""
import codecs
import contextlib
import email
import email.message
import email.utils
import re
import sys
import urllib.parse

from stet import Outline, Part, Span

from reading import outline_text
from reading.header_syntax import ENCODED_WORD, as_parsed, as_read, joined, raw_header, raw_headers, values_of, without_comments, word_bytes
from reading.limits import ShortHeaders
from reading.transfer import UNENCODED, SealedForwards, is_encoded_forward, transfer_encoding
from reading.labels import headers, names
from reading.messages import find_messages

# The email module ends a line at CR, LF or both, so these do too.
LINE = re.compile(rb"[^\r\n]*(?:\r\n|\r|\n|\Z)")
MEDIA_TYPE = re.compile(r"\s*([\w.+-]+)\s*/\s*([\w.+-]+)")
XML_PAGES = ("application/xhtml+xml", "image/svg+xml")

# A backslash or a quote may be half of a character. Then this finds the start of the name, at least.
UNPARSED_NAME = re.compile(rb'[;\s](?:file)?name\s*=\s*(?:"([^"]*)|([^;]*))', re.IGNORECASE)

# Calls come on several threads, and glibc would give each a heap that keeps a large message's worth
# of free memory. This has them share one. Other systems have no such setting.
M_ARENA_MAX = -8
with contextlib.suppress(ImportError, AttributeError, OSError, TypeError):
    import ctypes  # This needs libffi, which a machine may lack.

    ctypes.CDLL(None).mallopt(M_ARENA_MAX, 1)


def outline(message):
    root = email.message_from_bytes(message, policy=ShortHeaders())
    parts, defects = [], []
    _from_line, _, rest = message.partition(b"\n")
    visit(root, "", message, (len(message) - len(rest), len(message)), parts, defects)
    # Defective mail is copied untouched, whatever its forwards hold.
    if not defects and any(map(is_encoded_forward, root.walk())):
        parts.extend(decoded_forwards(message))
    return Outline(parts, defects)


# Inside `outline`, this would refer to itself and the message. Python frees such a cycle only now
# and then, however large it is.
def visit(part, parent_type, message, bounds, parts, defects):
    """Adds the part and all that it holds to `parts`, and their defects to `defects`."""
    span = bounds and split_headers(message, *bounds)
    described = describe(part, parent_type, message, span)
    parts.append(described)
    # Decoding finds more defects, so this has to come after `describe`.
    defects.extend(type(defect).__name__ for defect in part.defects)
    if part.is_multipart():
        for child, child_bounds in zip(part.get_payload(), bounds_of_children(part, message, span)):
            visit(child, described.media_type, message, child_bounds, parts, defects)


def decoded_forwards(message):
    """Yields the parts of each encoded forward, as a program that decodes it first would see them."""
    # This has recursion's limit, but doesn't recurse, or each level would hold a copy of the mail.
    waiting = [(message, 0)]
    while waiting:
        mail, depth = waiting.pop()
        if depth > sys.getrecursionlimit():
            raise RecursionError("the forwards nest too deeply")
        for part in email.message_from_bytes(mail, SealedForwards, policy=ShortHeaders()).walk():
            described = describe(part, "", mail, None)
            if is_encoded_forward(part):
                waiting.append((described.content, depth + 1))
                described = described._replace(content=b"")
            if depth > 0:
                yield described


# The email module doesn't say where a part was, and doesn't write one back exactly as it read it.
# So we find the positions here, and `describe` checks them against what the module read.
def split_headers(message, start, end):
    for line in LINE.finditer(message, start, end):
        if not line.group().strip(b"\r\n"):
            return Span(start, line.start(), line.end(), end)


def bounds_of_children(part, message, span):
    """Returns each child's start and end, or None for each if they can't be told."""
    count = len(part.get_payload())
    bounds = []
    if span and transfer_encoding(part) in UNENCODED:
        if part.get_content_type() in ("message/rfc822", "message/global"):
            bounds = [(span.body, span.end)]
        elif part.get_content_maintype() == "multipart":
            bounds = between_boundaries(message, span, part.get_boundary())
    return bounds if len(bounds) == count else [None] * count


def between_boundaries(message, span, boundary):
    delimiter = re.compile(re.escape(b"--" + as_read(boundary)) + rb"(--)?[ \t]*(?:\r\n|\r|\n|\Z)")
    bounds, start = [], None
    for line in delimiter.finditer(message, span.body, span.end):
        at = line.start()
        if message[at - 1] not in b"\r\n":
            continue
        # Two boundaries in a row have no part between them.
        if start is not None and start < at:
            # The line break before a boundary belongs to the boundary.
            bounds.append((start, at - (2 if message.endswith(b"\r\n", start, at) else 1)))
        if line.group(1):
            break
        start = line.end()
    return bounds


def describe(part, parent_type, message, span):
    headers = readable_headers(part)
    types = [media_type(value) for value in headers.get_all("Content-Type", [])]
    kind = (types[0] or headers.get_content_type()) if types else part.get_default_type()
    encoding = transfer_encoding(part)
    content, text, container_span = b"", "", None
    if part.is_multipart():
        span, container_span = None, span
    else:
        # With no transfer encoding, the module gives the body's bytes just as it read them.
        del part["Content-Transfer-Encoding"]
        if span and message[span.body:span.end] != part.get_payload(decode=True):
            span = None
        part["Content-Transfer-Encoding"] = encoding
        content = part.get_payload(decode=True)
        if kind.startswith("text/") or kind in XML_PAGES:
            # A browser believes a byte order mark over the header.
            has_mark = content.startswith((codecs.BOM_UTF16_LE, codecs.BOM_UTF16_BE))
            text = outline_text.searchable(outline_text.from_charset(content, "utf-16" if has_mark else part.get_content_charset()))

    name = outline_text.from_header(headers.get_filename(""))
    type_name = outline_text.from_header(email.utils.collapse_rfc2231_value(headers.get_param("name", "")))
    known_names = (b"", name.encode(), type_name.encode())
    ids = with_unescaped(readings(headers.get_all("Content-ID", []), bare_id))
    locations = readings(headers.get_all("Content-Location", []), outline_text.from_header)
    return Part(
        media_type=kind,
        later_types=[later for later in types[1:] if later],
        parent_type=parent_type,
        is_marked_attachment=headers.get_content_disposition() == "attachment",
        name=name,
        type_name=type_name,
        other_names=[other for other in spellings([], raw_names(part)) if other not in known_names],
        content_ids=spellings(ids, raw_ids(part)),
        locations=spellings(locations, raw_readings(part, "content-location")),
        transfer_encoding=encoding,
        content=content,
        text=text,
        span=span,
        container_span=container_span,
    )


# The email module takes a comment, or a parameter that lacks its semicolon, as part of the value.
# Mail programs don't, so these two leave them out.
def media_type(value):
    match = MEDIA_TYPE.match(outline_text.from_commented_header(value).lower())
    return match and "/".join(match.groups())


def readings(values, read):
    """Reads each id or URL both as written and plainly, since what looks like a comment may not be."""
    forms = [form for value in values for form in (value.strip(), outline_text.from_commented_header(value, is_url=True))]
    return list(dict.fromkeys(map(read, forms)))


def with_unescaped(ids):
    """Adds each id with its percent escapes undone, even those that a fold has split."""
    plain = [urllib.parse.unquote_to_bytes(re.sub(r"[ \t]", "", each)) for each in ids if "%" in each]
    return list(dict.fromkeys(ids + [outline_text.from_undeclared(each) for each in plain]))


# The sender's own bytes are read too, since a link may have them in a charset that nothing declares.
def spellings(texts, raw_values):
    """Returns the bytes of each text, and each raw value both with its percent escapes and without."""
    unescaped = [urllib.parse.unquote_to_bytes(raw.translate(None, b" \t")) for raw in raw_values if b"%" in raw]
    return list(dict.fromkeys([text.encode() for text in texts] + raw_values + unescaped))


def raw_readings(part, wanted):
    forms = []
    for value in raw_headers(part, wanted):
        forms += [value.strip(), as_read(without_comments(as_parsed(value), is_url=True))]
    return with_words_undone(forms)


def raw_ids(part):
    # An angle bracket may be half of a character, so the id may begin at the first or before it.
    starts = [form.partition(b">")[0] for form in raw_readings(part, "content-id")]
    return [start.removeprefix(b"<") for start in starts] + [start.split(b"<", 1)[-1] for start in starts]


def raw_names(part):
    found = []
    for header_name, wanted in [("content-disposition", b"filename"), ("content-type", b"name")]:
        header = raw_header(part, header_name)
        if wanted in header.lower():
            found += [joined(sections)[1] for sections in values_of(header, wanted)]
            found += [quoted or bare for quoted, bare in UNPARSED_NAME.findall(header)]
    return with_words_undone(found)


def with_words_undone(raw_values):
    """Adds each value with the bytes of its encoded words in their place, whatever their charset."""
    def undo(word):
        return as_parsed(word_bytes(word) or b"")

    return raw_values + [as_read(ENCODED_WORD.sub(undo, as_parsed(raw))) for raw in raw_values if b"=?" in raw]


def readable_headers(part):
    """Returns the part's Content headers, decoding the 8-bit bytes that old programs put in them."""
    headers = email.message.Message()
    for name, value in part.raw_items():
        if name.lower().startswith("content-"):
            headers[name] = re.sub(r"[\r\n]", "", outline_text.from_undeclared(as_read(value)))
    return headers


def bare_id(value):
    """Leaves out the angle brackets, and anything outside them."""
    return value.rpartition("<")[2].partition(">")[0].strip()
