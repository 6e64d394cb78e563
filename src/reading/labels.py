"""Reads the headers and names that filters and lists go by, however defective the message is."""
import contextlib
import datetime
import email.message
import email.parser
import email.utils
import re
import sys

from stet import Headers, Names, PartNames

from . import label_text
from .header_syntax import joined, raw_header, values_of
from .limits import CutHeaders
from .transfer import SealedForwards, bare_copy, forward_encoding, is_encoded_forward

# A line with its indented continuations. Here CR CR LF is one line break, and not a blank line too.
FOLDED_LINE = re.compile(rb"[^\r\n]+(?:\r*\n|\r|\Z)(?:[ \t][^\r\n]*(?:\r*\n|\r|\Z))*")
BLANK_LINE = re.compile(rb"\r*\n|\r|\Z")
HEADER = re.compile(rb"([!-9;-~]+)[ \t]*:(.*)")


def headers(message):
    fields, _body = own_headers(message)

    def texts(wanted):
        return (label_text.from_header(value) for name, value in fields if name == wanted)

    return Headers(
        day=day_in(next(texts(b"date"), "")),
        sender=next(texts(b"from"), ""),
        subject=next(texts(b"subject"), ""),
        people=[text for name in (b"from", b"to", b"cc", b"bcc") for text in texts(name)],
    )


def own_headers(message):
    """Returns each header's name and unfolded value, and where the body begins.

    The email module stops at the first line that isn't a header. This goes on to the blank line.
    """
    fields, at = [], FOLDED_LINE.match(message).end()  # That's the "From " line.
    while line := FOLDED_LINE.match(message, at):
        at = line.end()
        if header := HEADER.match(line[0].translate(None, b"\r\n")):
            fields.append((header[1].lower(), header[2].lstrip(b" \t")))
    return fields, BLANK_LINE.match(message, at).end()


def day_in(date):
    date = re.sub(r"\([^()]*\)|[\x00-\x1f\x7f-\x9f]", " ", date)
    # The email module wants a time too.
    fields = email.utils.parsedate(date) or email.utils.parsedate(date + " 00:00")
    if not fields:
        return None
    year, month, day = fields[:3]
    # It also reads 0001 as 2001, and leaves the 100 that old programs wrote for 2000.
    if f"{year % 100:04}" in date.split()[:4]:
        year %= 100
    elif year < 1000:
        year += 1900
    try:
        return datetime.date(year, month, day)
    except (ValueError, OverflowError):
        return None


def names(stretches):
    parts, moved = parse_past_stray_lines(stretches)
    found, waiting = [], [(part, 0) for part in parts]
    while waiting:
        part, depth = waiting.pop()
        found.append(names_of(part))
        if is_encoded_forward(part) and depth < sys.getrecursionlimit():
            inside, _ = parse_stretches([decoded_body(part)])
            waiting.extend((inner, depth + 1) for inner in inside)
    return Names(found, [names_of(part) for part in moved])


def parse_past_stray_lines(stretches):
    """Like `parse_stretches`, but all of the message's own headers count."""
    parts, moved = parse_stretches(stretches)
    if not parts[0].defects and b"\r\r\n" not in stretches[0]:
        return parts, moved

    fields, body = own_headers(stretches[0])
    mended = b"".join(b"%b: %b\n" % field for field in fields) + b"\n"
    # Slimming goes by the parts that the module finds. Any others could be inside a moved file.
    if any(part.is_multipart() and part.get_content_maintype() == "multipart" for part in parts):
        return parse_stretches([mended])[0] + parts[1:], moved
    return parse_stretches([mended + stretches[0][body:], *stretches[1:]])


def parse_stretches(stretches):
    """Returns the parts that can be reached, and the one that each stretch but the last ends in."""
    parts, ends = [], [email.message.Message()] * len(stretches)

    def new_part(policy):
        parts.append(SealedForwards(policy))
        return parts[-1]

    parser = email.parser.BytesFeedParser(new_part, policy=CutHeaders())
    parts.clear()  # It has made one just to try the function.
    # The parser gives up at deep nesting, and at a boundary that it can't decode.
    with contextlib.suppress(Exception):
        for at, stretch in enumerate(stretches):
            parser.feed(stretch)
            ends[at] = parts[-1]
        parser.close()
    return parts, ends[:-1]


def decoded_body(forward):
    bare = bare_copy(forward, forward_encoding(forward))
    try:
        return bare.get_payload(decode=True) or b""
    except Exception:  # The parser gave up before the body.
        return b""


def names_of(part):
    return PartNames(
        filename=parameter(raw_header(part, "content-disposition"), b"filename"),
        type_name=parameter(raw_header(part, "content-type"), b"name"),
    )


def parameter(header, wanted):
    """Like the email module's get_param, which is quadratic and forgets how a value was written."""
    sections = next(values_of(header, wanted))
    charset, data = joined(sections)
    if not charset:
        return label_text.from_header(data)
    text = label_text.from_charset(data, label_text.from_undeclared(charset))
    return label_text.from_header(b"".join(value for value, _ in sections) if text is None else text.encode())
