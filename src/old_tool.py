"""The Python side of old_tool.stet."""

import variant_notes
from stet import Answer, Entry, MadeUp


def _answer(entry):
    if entry.sequence is not None:
        return Answer.sequence(entry.sequence)
    return Answer.refused if entry.is_supported else Answer.unsupported


def read_notes(notes):
    return [Entry(entry.name, _answer(entry)) for entry in variant_notes.read_notes(notes)]


def write_notes(seed, length, count, alphabet):
    return MadeUp(*variant_notes.write_notes(seed, length, count, alphabet))
