"""Takes headers apart, for outlines and labels alike. Nothing here decodes a charset."""
import base64
import binascii
import email.utils
import re
import urllib.parse

# RFC 2047. A word's text stops at the next word's start, so that a search takes linear time.
ENCODED_WORD = re.compile(r"=\?([^=?*\s]+)(?:\*[\w-]*)?\?([BbQq])\?((?:(?!=\?[^=]).)*?)\?=")
PARAMETER = re.compile(rb'(?:[^;"]+|"(?:[^"\\]+|\\.)*"?)+')
# RFC 2231. A value may come in numbered sections, and a star at the end marks one that's escaped.
SECTION = re.compile(rb"(\w+)(?:\*(\d+))?(\*)?")


def as_read(text):
    """Returns the bytes that the email module read as this text."""
    return text.encode("utf-8", "surrogateescape")


def as_parsed(data):
    """Returns the text that the email module would read these bytes as."""
    return data.decode("ascii", "surrogateescape")


def unfolded(value):
    """Returns the bytes of a header's value, which the email module has parsed, without its line breaks."""
    return as_read(value).translate(None, b"\r\n")


def raw_header(part, wanted):
    """Returns the bytes of the first header by that name, unfolded."""
    for name, value in part.raw_items():
        if name.lower() == wanted:
            return unfolded(value)
    return b""


def without_comments(value, is_url):
    """Leaves out comments and quotes. A URL keeps the brackets in a word like art(1)."""
    if "(" not in value:
        return value.strip().replace('"', "")
    kept, depth = [" "], 0
    for token in re.findall(r"\\?.", value, re.DOTALL):
        if token == "(" and not (is_url and kept[-1].isalnum()):
            kept.append(" ")
            depth += 1
        elif depth == 0:
            kept.append(token)
        elif token == ")":
            depth -= 1
    return "".join(kept).strip().replace('"', "")


def word_bytes(word):
    """Returns the bytes that a match of ENCODED_WORD spells, or None if its base64 is broken."""
    _charset, encoding, text = word.groups()
    if encoding in "Qq":
        return binascii.a2b_qp(as_read(text), header=True)
    digits = "".join(text.split()).rstrip("=")
    try:
        return base64.b64decode(digits + "=" * (-len(digits) % 4), validate=True)
    except ValueError:
        return None


def values_of(header, wanted):
    """Yields a list of sections for each plain value, and last for the one that RFC 2231 spells."""
    sections = {}
    for pair in PARAMETER.findall(header):
        key, _, value = pair.partition(b"=")
        section = SECTION.fullmatch(key.strip().lower())
        if section and section[1] == wanted:
            _, number, star = section.groups(b"")
            value = email.utils.unquote(value.strip().decode("latin-1")).encode("latin-1")
            if number or star:
                sections.setdefault((len(number), number), (value, bool(star)))
            else:
                yield [(value, False)]
    yield [sections[number] for number in sorted(sections)]


def joined(sections):
    """Returns the charset that a value's sections give, if any, and its bytes."""
    charset, pieces = b"", []
    for value, is_escaped in sections:
        if is_escaped and not pieces and value.count(b"'") >= 2:
            charset, _language, value = value.split(b"'", 2)
        pieces.append(urllib.parse.unquote_to_bytes(value) if is_escaped else value)
    return charset, b"".join(pieces)
