"""The Python side of reader.stet."""
import codecs
import contextlib
import datetime
import email
import email.message
import email.parser
import email.utils
import re
import sys
import urllib.parse

from stet import Headers, Names, Outline, Part, PartNames, Span

from reading import label_text, outline_text
from reading.header_syntax import ENCODED_WORD, as_parsed, as_read, joined, raw_header, raw_headers, values_of, without_comments, word_bytes
from reading.limits import CutHeaders, ShortHeaders
from reading.messages import find_messages

# The email module ends a line at CR, LF or both, so these do too.
LINE = re.compile(rb"[^\r\n]*(?:\r\n|\r|\n|\Z)")
# A line with its indented continuations. Here CR CR LF is one line break, and not a blank line too.
FOLDED_LINE = re.compile(rb"[^\r\n]+(?:\r*\n|\r|\Z)(?:[ \t][^\r\n]*(?:\r*\n|\r|\Z))*")
BLANK_LINE = re.compile(rb"\r*\n|\r|\Z")
HEADER = re.compile(rb"([!-9;-~]+)[ \t]*:(.*)")
MEDIA_TYPE = re.compile(r"\s*([\w.+-]+)\s*/\s*([\w.+-]+)")
UNENCODED = ("7bit", "8bit", "binary")
XML_PAGES = ("application/xhtml+xml", "image/svg+xml")

# A backslash or a quote may be half of a character. Then this finds the start of the name, at least.
UNPARSED_NAME = re.compile(rb'[;\s](?:file)?name\s*=\s*(?:"([^"]*)|([^;]*))', re.IGNORECASE)

# Calls come on several threads, and glibc would give each a heap that keeps a large message's worth
# of free memory. This has them share one. Other systems have no such setting.
M_ARENA_MAX = -8
with contextlib.suppress(ImportError, AttributeError, OSError, TypeError):
    import ctypes  # This needs libffi, which a machine may lack.

    ctypes.CDLL(None).mallopt(M_ARENA_MAX, 1)


def outline(message):
    root = email.message_from_bytes(message, policy=ShortHeaders())
    parts, defects = [], []
    _from_line, _, rest = message.partition(b"\n")
    visit(root, "", message, (len(message) - len(rest), len(message)), parts, defects)
    # Defective mail is copied untouched, whatever its forwards hold.
    if not defects and any(map(is_encoded_forward, root.walk())):
        parts.extend(decoded_forwards(message))
    return Outline(parts, defects)


# Inside `outline`, this would refer to itself and the message. Python frees such a cycle only now
# and then, however large it is.
def visit(part, parent_type, message, bounds, parts, defects):
    """Adds the part and all that it holds to `parts`, and their defects to `defects`."""
    span = bounds and split_headers(message, *bounds)
    described = describe(part, parent_type, message, span)
    parts.append(described)
    # Decoding finds more defects, so this has to come after `describe`.
    defects.extend(type(defect).__name__ for defect in part.defects)
    if part.is_multipart():
        for child, child_bounds in zip(part.get_payload(), bounds_of_children(part, message, span)):
            visit(child, described.media_type, message, child_bounds, parts, defects)


def is_encoded_forward(part):
    kind = email.message.Message.get_content_type(part)
    return kind.startswith("message/") and forward_encoding(part) not in UNENCODED


def forward_encoding(part):
    """Searches need this too, so an encoding whose name can't be decoded is just an unknown one."""
    try:
        return transfer_encoding(part)
    except Exception:
        return "unknown"


def decoded_forwards(message):
    """Yields the parts of each encoded forward, as a program that decodes it first would see them."""
    # This has recursion's limit, but doesn't recurse, or each level would hold a copy of the mail.
    waiting = [(message, 0)]
    while waiting:
        mail, depth = waiting.pop()
        if depth > sys.getrecursionlimit():
            raise RecursionError("the forwards nest too deeply")
        for part in email.message_from_bytes(mail, SealedForwards, policy=ShortHeaders()).walk():
            described = describe(part, "", mail, None)
            if is_encoded_forward(part):
                waiting.append((described.content, depth + 1))
                described = described._replace(content=b"")
            if depth > 0:
                yield described


class SealedForwards(email.message.Message):
    """Has the parser take an encoded forward for a file, where it would parse it still encoded."""

    def get_content_type(self):
        return "application/octet-stream" if is_encoded_forward(self) else super().get_content_type()


# The email module doesn't say where a part was, and doesn't write one back exactly as it read it.
# So we find the positions here, and `describe` checks them against what the module read.
def split_headers(message, start, end):
    for line in LINE.finditer(message, start, end):
        if not line.group().strip(b"\r\n"):
            return Span(start, line.start(), line.end(), end)


def bounds_of_children(part, message, span):
    """Returns each child's start and end, or None for each if they can't be told."""
    count = len(part.get_payload())
    bounds = []
    if span and transfer_encoding(part) in UNENCODED:
        if part.get_content_type() in ("message/rfc822", "message/global"):
            bounds = [(span.body, span.end)]
        elif part.get_content_maintype() == "multipart":
            bounds = between_boundaries(message, span, part.get_boundary())
    return bounds if len(bounds) == count else [None] * count


def between_boundaries(message, span, boundary):
    delimiter = re.compile(re.escape(b"--" + as_read(boundary)) + rb"(--)?[ \t]*(?:\r\n|\r|\n|\Z)")
    bounds, start = [], None
    for line in delimiter.finditer(message, span.body, span.end):
        at = line.start()
        if message[at - 1] not in b"\r\n":
            continue
        # Two boundaries in a row have no part between them.
        if start is not None and start < at:
            # The line break before a boundary belongs to the boundary.
            bounds.append((start, at - (2 if message.endswith(b"\r\n", start, at) else 1)))
        if line.group(1):
            break
        start = line.end()
    return bounds


def describe(part, parent_type, message, span):
    headers = readable_headers(part)
    types = [media_type(value) for value in headers.get_all("Content-Type", [])]
    kind = (types[0] or headers.get_content_type()) if types else part.get_default_type()
    encoding = transfer_encoding(part)
    content, text, container_span = b"", "", None
    if part.is_multipart():
        span, container_span = None, span
    else:
        # With no transfer encoding, the module gives the body's bytes just as it read them.
        del part["Content-Transfer-Encoding"]
        if span and message[span.body:span.end] != part.get_payload(decode=True):
            span = None
        part["Content-Transfer-Encoding"] = encoding
        content = part.get_payload(decode=True)
        if kind.startswith("text/") or kind in XML_PAGES:
            # A browser believes a byte order mark over the header.
            has_mark = content.startswith((codecs.BOM_UTF16_LE, codecs.BOM_UTF16_BE))
            text = outline_text.searchable(outline_text.from_charset(content, "utf-16" if has_mark else part.get_content_charset()))

    name = outline_text.from_header(headers.get_filename(""))
    type_name = outline_text.from_header(email.utils.collapse_rfc2231_value(headers.get_param("name", "")))
    known_names = (b"", name.encode(), type_name.encode())
    ids = with_unescaped(readings(headers.get_all("Content-ID", []), bare_id))
    locations = readings(headers.get_all("Content-Location", []), outline_text.from_header)
    return Part(
        media_type=kind,
        later_types=[later for later in types[1:] if later],
        parent_type=parent_type,
        is_marked_attachment=headers.get_content_disposition() == "attachment",
        name=name,
        type_name=type_name,
        other_names=[other for other in spellings([], raw_names(part)) if other not in known_names],
        content_ids=spellings(ids, raw_ids(part)),
        locations=spellings(locations, raw_readings(part, "content-location")),
        transfer_encoding=encoding,
        content=content,
        text=text,
        span=span,
        container_span=container_span,
    )


# The email module takes a comment, or a parameter that lacks its semicolon, as part of the value.
# Mail programs don't, so these two leave them out.
def media_type(value):
    match = MEDIA_TYPE.match(outline_text.from_commented_header(value).lower())
    return match and "/".join(match.groups())


def transfer_encoding(part):
    value = outline_text.from_commented_header(str(part.get("Content-Transfer-Encoding", "")))
    return value.partition(";")[0].strip().lower() or "7bit"


def readings(values, read):
    """Reads each id or URL both as written and plainly, since what looks like a comment may not be."""
    forms = [form for value in values for form in (value.strip(), outline_text.from_commented_header(value, is_url=True))]
    return list(dict.fromkeys(map(read, forms)))


def with_unescaped(ids):
    """Adds each id with its percent escapes undone, even those that a fold has split."""
    plain = [urllib.parse.unquote_to_bytes(re.sub(r"[ \t]", "", each)) for each in ids if "%" in each]
    return list(dict.fromkeys(ids + [outline_text.from_undeclared(each) for each in plain]))


# The sender's own bytes are read too, since a link may have them in a charset that nothing declares.
def spellings(texts, raw_values):
    """Returns the bytes of each text, and each raw value both with its percent escapes and without."""
    unescaped = [urllib.parse.unquote_to_bytes(raw.translate(None, b" \t")) for raw in raw_values if b"%" in raw]
    return list(dict.fromkeys([text.encode() for text in texts] + raw_values + unescaped))


def raw_readings(part, wanted):
    forms = []
    for value in raw_headers(part, wanted):
        forms += [value.strip(), as_read(without_comments(as_parsed(value), is_url=True))]
    return with_words_undone(forms)


def raw_ids(part):
    # An angle bracket may be half of a character, so the id may begin at the first or before it.
    starts = [form.partition(b">")[0] for form in raw_readings(part, "content-id")]
    return [start.removeprefix(b"<") for start in starts] + [start.split(b"<", 1)[-1] for start in starts]


def raw_names(part):
    found = []
    for header_name, wanted in [("content-disposition", b"filename"), ("content-type", b"name")]:
        header = raw_header(part, header_name)
        if wanted in header.lower():
            found += [joined(sections)[1] for sections in values_of(header, wanted)]
            found += [quoted or bare for quoted, bare in UNPARSED_NAME.findall(header)]
    return with_words_undone(found)


def with_words_undone(raw_values):
    """Adds each value with the bytes of its encoded words in their place, whatever their charset."""
    def undo(word):
        return as_parsed(word_bytes(word) or b"")

    return raw_values + [as_read(ENCODED_WORD.sub(undo, as_parsed(raw))) for raw in raw_values if b"=?" in raw]


def readable_headers(part):
    """Returns the part's Content headers, decoding the 8-bit bytes that old programs put in them."""
    headers = email.message.Message()
    for name, value in part.raw_items():
        if name.lower().startswith("content-"):
            headers[name] = re.sub(r"[\r\n]", "", outline_text.from_undeclared(as_read(value)))
    return headers


def bare_id(value):
    """Leaves out the angle brackets, and anything outside them."""
    return value.rpartition("<")[2].partition(">")[0].strip()


def headers(message):
    fields, _body = own_headers(message)

    def texts(wanted):
        return (label_text.from_header(value) for name, value in fields if name == wanted)

    return Headers(
        day=day_in(next(texts(b"date"), "")),
        sender=next(texts(b"from"), ""),
        subject=next(texts(b"subject"), ""),
        people=[text for name in (b"from", b"to", b"cc", b"bcc") for text in texts(name)],
    )


def own_headers(message):
    """Returns each header's name and unfolded value, and where the body begins.

    The email module stops at the first line that isn't a header. This goes on to the blank line.
    """
    fields, at = [], FOLDED_LINE.match(message).end()  # That's the "From " line.
    while line := FOLDED_LINE.match(message, at):
        at = line.end()
        if header := HEADER.match(line[0].translate(None, b"\r\n")):
            fields.append((header[1].lower(), header[2].lstrip(b" \t")))
    return fields, BLANK_LINE.match(message, at).end()


def day_in(date):
    date = re.sub(r"\([^()]*\)|[\x00-\x1f\x7f-\x9f]", " ", date)
    # The email module wants a time too.
    fields = email.utils.parsedate(date) or email.utils.parsedate(date + " 00:00")
    if not fields:
        return None
    year, month, day = fields[:3]
    # It also reads 0001 as 2001, and leaves the 100 that old programs wrote for 2000.
    if f"{year % 100:04}" in date.split()[:4]:
        year %= 100
    elif year < 1000:
        year += 1900
    try:
        return datetime.date(year, month, day)
    except (ValueError, OverflowError):
        return None


def names(stretches):
    parts, moved = parse_past_stray_lines(stretches)
    found, waiting = [], [(part, 0) for part in parts]
    while waiting:
        part, depth = waiting.pop()
        found.append(names_of(part))
        if is_encoded_forward(part) and depth < sys.getrecursionlimit():
            inside, _ = parse_stretches([decoded_body(part)])
            waiting.extend((inner, depth + 1) for inner in inside)
    return Names(found, [names_of(part) for part in moved])


def parse_past_stray_lines(stretches):
    """Like `parse_stretches`, but all of the message's own headers count."""
    parts, moved = parse_stretches(stretches)
    if not parts[0].defects and b"\r\r\n" not in stretches[0]:
        return parts, moved

    fields, body = own_headers(stretches[0])
    mended = b"".join(b"%b: %b\n" % field for field in fields) + b"\n"
    # Slimming goes by the parts that the module finds. Any others could be inside a moved file.
    if any(part.is_multipart() and part.get_content_maintype() == "multipart" for part in parts):
        return parse_stretches([mended])[0] + parts[1:], moved
    return parse_stretches([mended + stretches[0][body:], *stretches[1:]])


def decoded_body(forward):
    forward.replace_header("Content-Transfer-Encoding", forward_encoding(forward))
    try:
        return forward.get_payload(decode=True) or b""
    except Exception:  # The parser gave up before the body.
        return b""


def parse_stretches(stretches):
    """Returns the parts that can be reached, and the one that each stretch but the last ends in."""
    parts, ends = [], [email.message.Message()] * len(stretches)

    def new_part(policy):
        parts.append(SealedForwards(policy))
        return parts[-1]

    parser = email.parser.BytesFeedParser(new_part, policy=CutHeaders())
    parts.clear()  # It has made one just to try the function.
    # The parser gives up at deep nesting, and at a boundary that it can't decode.
    with contextlib.suppress(Exception):
        for at, stretch in enumerate(stretches):
            parser.feed(stretch)
            ends[at] = parts[-1]
        parser.close()
    return parts, ends[:-1]


def names_of(part):
    return PartNames(
        filename=parameter(raw_header(part, "content-disposition"), b"filename"),
        type_name=parameter(raw_header(part, "content-type"), b"name"),
    )


def parameter(header, wanted):
    """Like the email module's get_param, which is quadratic and forgets how a value was written."""
    sections = next(values_of(header, wanted))
    charset, data = joined(sections)
    if not charset:
        return label_text.from_header(data)
    text = label_text.from_charset(data, label_text.from_undeclared(charset))
    return label_text.from_header(b"".join(value for value, _ in sections) if text is None else text.encode())
