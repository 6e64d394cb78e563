"""Keeps Python away from input that would take it quadratic time."""
import email.errors
import email.policy

MAX_HEADER_LENGTH = 5000  # A file's name has at most 255 characters, which take under 4,000.
DOMAIN_CODECS = ("idna", "punycode")  # These aren't charsets anyway.


class ShortHeaders(email.policy.Compat32):
    """The default policy, but it gives up at a Content header that's too long to parse."""

    def header_source_parse(self, sourcelines):
        name, value = super().header_source_parse(sourcelines)
        if name.lower().startswith("content-") and len(value) > MAX_HEADER_LENGTH:
            raise email.errors.HeaderParseError(f"{name} is too long")
        return name, value


class CutHeaders(email.policy.Compat32):
    """Shows the parser just the start of a long header, where an outline would give up."""

    def header_fetch_parse(self, name, value):
        return super().header_fetch_parse(name, value[:MAX_HEADER_LENGTH])
