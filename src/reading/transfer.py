"""Undoes a part's transfer encoding, and tells which forwarded messages have to be decoded."""
import collections
import email.message

from . import outline_text

UNENCODED = ("7bit", "8bit", "binary")

# The content is decoded, or empty for a part that holds others. The defects are those that only
# decoding shows.
Body = collections.namedtuple("Body", ["encoding", "content", "defects"])


def read_body(part):
    encoding = transfer_encoding(part)
    if part.is_multipart():
        return Body(encoding, b"", [])
    bare = bare_copy(part, encoding)
    content = bare.get_payload(decode=True)
    return Body(encoding, content, bare.defects)


def bare_copy(part, encoding):
    """Returns a part that has the same body, and no header but this encoding.

    The email module decodes by the header as it's written, and adds any defects to the part itself.
    """
    bare = email.message.Message()
    bare["Content-Transfer-Encoding"] = encoding
    bare.set_payload(part._payload)  # get_payload would replace its 8-bit bytes.
    return bare


def transfer_encoding(part):
    """Leaves out comments and parameters as mail programs do, and the email module doesn't."""
    value = outline_text.from_commented_header(str(part.get("Content-Transfer-Encoding", "")))
    return value.partition(";")[0].strip().lower() or "7bit"


def is_encoded_forward(part):
    kind = email.message.Message.get_content_type(part)
    return kind.startswith("message/") and forward_encoding(part) not in UNENCODED


def forward_encoding(part):
    """Searches need this too, so an encoding whose name can't be decoded is just an unknown one."""
    try:
        return transfer_encoding(part)
    except Exception:
        return "unknown"


class SealedForwards(email.message.Message):
    """Has the parser take an encoded forward for a file, where it would parse it still encoded."""

    def get_content_type(self):
        return "application/octet-stream" if is_encoded_forward(self) else super().get_content_type()
