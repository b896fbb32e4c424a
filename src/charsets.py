"""The Python side of charsets.stet."""
from stet import Undecodable


def decode(contents: bytes, charset: str) -> str:
    try:
        text = bytes(contents).decode(charset)
        text.encode()  # A codec such as UTF-7 can give half of a surrogate pair.
        return text
    except LookupError:
        raise Undecodable.unknown_charset()
    except UnicodeError:
        raise Undecodable.invalid_bytes()
