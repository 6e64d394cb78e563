"""Lists the ways that a link might spell a part's id, location or name.

A link may be in any charset, even one that nothing declares. So a header is read both as text and as
the bytes that were sent. Each function then picks its value out of those readings, and `spellings`
gives them all as bytes.
"""
import re
import urllib.parse

from . import outline_text
from .header_syntax import (
    ENCODED_WORD, as_parsed, as_read, joined, raw_header, unfolded, values_of, without_comments, word_bytes,
)

# A backslash or a quote may be half of a character. Then this finds the start of the name, at least.
UNPARSED_NAME = re.compile(rb'[;\s](?:file)?name\s*=\s*(?:"([^"]*)|([^;]*))', re.IGNORECASE)


def ids(part):
    texts, sent = readings(part, "content-id")
    if not texts:
        return []
    texts = [text.rpartition("<")[2].partition(">")[0].strip() for text in texts]
    texts += map(outline_text.from_undeclared, unescaped([text.encode() for text in texts]))
    # In bytes, an angle bracket may be half of a character, so the id may begin at the first or before it.
    starts = [data.partition(b">")[0] for data in sent]
    sent = [start.removeprefix(b"<") for start in starts] + [start.split(b"<", 1)[-1] for start in starts]
    return spellings(texts, sent)


def locations(part):
    texts, sent = readings(part, "content-location")
    return spellings(map(outline_text.from_header, texts), sent) if texts else []


def other_names(part, names):
    """Leaves out `names`, which are the ones that were read as text."""
    sent = []
    for header_name, wanted in [("content-disposition", b"filename"), ("content-type", b"name")]:
        header = raw_header(part, header_name)
        if wanted in header.lower():
            sent += [joined(sections)[1] for sections in values_of(header, wanted)]
            sent += [quoted or bare for quoted, bare in UNPARSED_NAME.findall(header)]
    if not sent:
        return []
    known = [name.encode() for name in names]
    return [other for other in spellings([], with_words_undone(sent)) if other and other not in known]


def readings(part, wanted):
    """Reads each header by that name as text, and as the bytes that were sent.

    Both are given as written and without comments, since what looks like a comment may not be one.
    """
    texts, sent = [], []
    for name, value in part.raw_items():
        if name.lower() == wanted:
            text, data = outline_text.from_folded(value), unfolded(value)
            texts += [text.strip(), outline_text.from_commented_header(text, is_url=True)]
            sent += [data.strip(), as_read(without_comments(as_parsed(data), is_url=True))]
    return texts, with_words_undone(sent)


def with_words_undone(sent):
    """Adds each value with the bytes of its encoded words in their place, whatever their charset."""
    def undo(word):
        return as_parsed(word_bytes(word) or b"")

    return sent + [as_read(ENCODED_WORD.sub(undo, as_parsed(data))) for data in sent if b"=?" in data]


def spellings(texts, sent):
    """Returns each text in UTF-8, and what was sent both with its percent escapes and without."""
    return list(dict.fromkeys([text.encode() for text in texts] + sent + unescaped(sent)))


def unescaped(values):
    """Undoes the percent escapes of the values that have any, even those that a fold has split."""
    return [urllib.parse.unquote_to_bytes(data.translate(None, b" \t")) for data in values if b"%" in data]
