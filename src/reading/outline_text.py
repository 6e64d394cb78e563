"""Decodes text for outlines, and guesses at whatever it can't decode.

A link or a signature that's overlooked does harm, so some text is better than none. If a codec
breaks, the outline fails, and its message is copied untouched. label_text.py has functions of the
same names that never guess. The two differ on purpose.
"""
import codecs
import email.errors
import email.header
import html
import urllib.parse

from .header_syntax import as_read, without_comments
from .limits import DOMAIN_CODECS


def from_charset(data, charset):
    """Returns text even if the charset is missing, unknown or wrong."""
    try:
        codec = codecs.lookup(charset or "utf-8").name
        if codec in DOMAIN_CODECS:
            return from_undeclared(data)
        return without_surrogates(data.decode(codec, "replace"))
    except (LookupError, ValueError):
        return from_undeclared(data)


def from_undeclared(data):
    """Reads bytes that come with no charset as UTF-8, or else as Windows-1252."""
    try:
        return data.decode("utf-8")
    except UnicodeDecodeError:
        return data.decode("cp1252", "replace")


def from_folded(value):
    """Unfolds a value that the email module has parsed, and decodes the 8-bit bytes that old programs put there."""
    return from_undeclared(as_read(value)).replace("\r", "").replace("\n", "")


def from_header(value):
    """Undoes RFC 2047's =?charset?…?=, which isn't allowed in a file's name but is common there."""
    if not value.isascii():
        return without_surrogates(value)
    try:
        words = email.header.decode_header(value)
    except email.errors.HeaderParseError:
        return value
    return "".join(word if isinstance(word, str) else from_charset(word, charset) for word, charset in words)


def from_commented_header(value, is_url=False):
    """Like `from_header`, but it leaves out comments and quotes first."""
    return from_header(without_comments(value, is_url))


def searchable(text):
    """Returns the text with ASCII in lower case, and again without its escapes if it has any."""
    unescaped = urllib.parse.unquote(html.unescape(text))
    both = text if unescaped == text else text + "\n" + unescaped
    return both.encode("utf-8").lower().decode("utf-8")


def without_surrogates(text):
    return text.encode("utf-8", "replace").decode("utf-8")
