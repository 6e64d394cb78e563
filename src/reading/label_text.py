"""Decodes text for labels, and leaves whatever it can't decode as it was written.

People read and search this text, so it mustn't be garbled, and nothing may stop a search.
outline_text.py has functions of the same names that guess instead. The two differ on purpose.
"""
import codecs

from .header_syntax import ENCODED_WORD, word_bytes
from .limits import DOMAIN_CODECS

ESCAPE_CODECS = ("unicode-escape", "raw-unicode-escape")


def from_charset(data, charset):
    """Returns None if the charset is unknown, or the bytes can't be decoded in it."""
    try:
        if codecs.lookup(charset).name in DOMAIN_CODECS + ESCAPE_CODECS:
            return None
        return data.decode(charset).encode().decode()  # UTF-7 can spell a lone surrogate.
    except Exception:  # A codec can fail in any way. ISO-2022-JP-2 raises a RuntimeError.
        return None


def from_undeclared(data):
    """Reads bytes that come with no charset as UTF-8, or else as Latin-1."""
    return from_charset(data, "utf-8") or data.decode("latin-1")


def from_header(value):
    """Undoes each of RFC 2047's encoded words that can be decoded, and leaves the others."""
    text = from_undeclared(value)
    pieces, end, follows_word = [], 0, False
    for run in runs_of_words(text):
        for word, decoded in zip(run, decode_run(run)):
            between = text[end:word.start()]
            # The space between two encoded words isn't part of the text.
            if between.strip(" \t") or not follows_word or decoded is None:
                pieces.append(between)
            pieces.append(word[0] if decoded is None else decoded)
            end, follows_word = word.end(), decoded is not None
    return "".join(pieces) + text[end:]


def runs_of_words(text):
    """Groups the encoded words that are next to each other, and have the same charset."""
    runs = []
    for word in ENCODED_WORD.finditer(text):
        last = runs[-1][-1] if runs else None
        if not last or last[1].lower() != word[1].lower() or text[last.end():word.start()].strip(" \t"):
            runs.append([])
        runs[-1].append(word)
    return runs


def decode_run(words):
    """Returns each word's text, or None for one that can't be decoded."""
    charset, spelled = words[0][1], [word_bytes(word) for word in words]
    texts = [None if data is None else from_charset(data, charset) for data in spelled]
    # Some programs split a character between two words.
    if None in texts and None not in spelled and (whole := from_charset(b"".join(spelled), charset)):
        return [whole] + [""] * (len(words) - 1)
    return texts
