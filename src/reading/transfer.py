"""Reads a part's transfer encoding, and tells which forwarded messages have to be decoded."""
import email.message

from . import outline_text

UNENCODED = ("7bit", "8bit", "binary")


def transfer_encoding(part):
    """Leaves out comments and parameters as mail programs do, and the email module doesn't."""
    value = outline_text.from_commented_header(str(part.get("Content-Transfer-Encoding", "")))
    return value.partition(";")[0].strip().lower() or "7bit"


def is_encoded_forward(part):
    kind = email.message.Message.get_content_type(part)
    return kind.startswith("message/") and forward_encoding(part) not in UNENCODED


def forward_encoding(part):
    """Searches need this too, so an encoding whose name can't be decoded is just an unknown one."""
    try:
        return transfer_encoding(part)
    except Exception:
        return "unknown"


class SealedForwards(email.message.Message):
    """Has the parser take an encoded forward for a file, where it would parse it still encoded."""

    def get_content_type(self):
        return "application/octet-stream" if is_encoded_forward(self) else super().get_content_type()
