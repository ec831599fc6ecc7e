"""The Python side of urllib_split.stet."""
import re
from functools import lru_cache
from urllib.parse import unquote_to_bytes, urlsplit

from stet import Split

# urlsplit silently drops tabs and line breaks, which would turn one address into another.
SPACE_OR_CONTROL = re.compile(rb"[\x00-\x20\x7f]")

# unquote_to_bytes leaves a broken escape as it is, so that "%zz" would equal "%25zz".
BROKEN_ESCAPE = re.compile(rb"%(?![0-9A-Fa-f]{2})")

# Java's servers write the visitor's session into a link, and it's no part of the route.
SESSION = re.compile(rb";jsessionid=[^/]*", re.IGNORECASE)


def raw_path(address: bytes) -> bytes | None:
    """Returns the address's path, still encoded, or None if it isn't an HTTP request's address."""
    if SPACE_OR_CONTROL.search(address):
        return None

    # urlsplit refuses bytes that aren't ASCII, so they cross it as surrogates.
    text = address.decode("ascii", "surrogateescape")

    # With no host in front, urlsplit would take the "a" in "//a/b" for one.
    if text.startswith("/"):
        text = "http://host" + text

    try:
        parts = urlsplit(text)
    except ValueError:
        return None

    # parts.hostname would find a host in ":[::1]", where a port comes first.
    host_and_port = parts.netloc.rpartition("@")[2]
    if parts.scheme not in ("http", "https") or host_and_port[:1] in ("", ":"):
        return None
    return (parts.path or "/").encode("ascii", "surrogateescape")


# Splitting is most of a run's time, and a real log repeats its popular addresses.
@lru_cache(maxsize=16384)
def split(address: bytes) -> Split:
    path = raw_path(address)
    if path is None:
        return Split.not_an_address
    if BROKEN_ESCAPE.search(path):
        return Split.broken_escape

    # Decoding comes last, so that "%2F" stays inside its segment, and "%3B" begins no session.
    pieces = SESSION.sub(b"", path).split(b"/")[1:]
    return Split.segments([unquote_to_bytes(piece) for piece in pieces])


def split_all(addresses: list[bytes]) -> list[Split]:
    return [split(address) for address in addresses]
