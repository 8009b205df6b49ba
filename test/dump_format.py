"""Writes dumps by README.md's layout. Run by itself, it prints a small one."""
import struct
import sys

FULL = 65_536  # The most entries that a table can have.


def head_size(note_count, segment_count):
    return 24 + 52 * note_count + 24 * segment_count


def head(notes, segments):
    """A note is (owner, type, offset, size), and a segment is (address, offset, size)."""
    counts = (len(notes), 52 * len(notes), len(segments), 24 * len(segments))
    return b"".join(
        [struct.pack("<4s5I", b"CDMP", 1, *counts)]
        + [struct.pack("<32sIQQ", *note) for note in notes]
        + [struct.pack("<QQQ", *segment) for segment in segments]
    )


def dump(notes, segments):
    """A note is (owner, type, bytes), and a segment is (address, bytes).

    The contents are laid out last entry first, so that the server has to sort them.
    """
    entries = notes + segments
    offset = head_size(len(notes), len(segments)) + sum(len(entry[-1]) for entry in entries)
    placed = []
    for *label, content in entries:
        offset -= len(content)
        placed.append((*label, offset, len(content)))
    contents = b"".join(entry[-1] for entry in reversed(entries))
    return head(placed[: len(notes)], placed[len(notes) :]) + contents


if __name__ == "__main__":
    sample_notes = [(b"CORE", 1, b"registers"), (b"CORE", 6, b"auxv"), (b"ENV", 1, b"TOKEN=hunter2")]
    sys.stdout.buffer.write(dump(sample_notes, [(0x1000, b"the stack")]))
