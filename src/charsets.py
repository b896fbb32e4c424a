"""The Python side of charsets.stet."""
import codecs
import re

from stet import Undecodable

# Marks a stray byte with a surrogate, which no valid text has. It skips just that byte, since the
# next may be a line break or a quote.
codecs.register_error("mark_stray", lambda error: ("\udc00", error.start + 1))


def decode(contents: bytes, charset: str) -> str:
    try:
        text = bytes(contents).decode(charset)
        text.encode()  # A codec such as UTF-7 can give half of a surrogate pair.
        return text
    except LookupError:
        raise Undecodable.unknown_charset()
    except UnicodeError:
        raise Undecodable.invalid_bytes()


def decode_around_strays(contents: bytes, charset: str) -> list[str]:
    try:
        return re.split("[\ud800-\udfff]+", bytes(contents).decode(charset, "mark_stray"))
    except UnicodeError:
        return ["", ""]  # A codec such as IDNA can't skip a byte, so the whole file is stray.
