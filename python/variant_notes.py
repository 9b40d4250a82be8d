"""The older tool: writes made-up variant notes, and reads the ones that only substitute letters.

    WT: MKTAYIAKQR
    V1 = WT + K2R A4G
"""

import random
import re
from dataclasses import dataclass

AMINO_ACIDS = "ACDEFGHIKLMNPQRSTVWY"

ORIGINAL_LINE = re.compile(r"([\w.-]+)\s*:(.*)")

# The edits keep any white space after them. If two neighboring parts could both match a run of it,
# the time would grow with the square of its length.
VARIANT_LINE = re.compile(r"([\w.-]+)\s*=\s*([\w.-]+)\s*(?:\+(.*?))?(?:\((?:original|parent)\))?")

EDIT = re.compile(r"[^\s,/+]+")
SUBSTITUTION = re.compile(r"([A-Z])0*([1-9][0-9]*)([A-Z])")

# Letters that look like a word, which a note may only have after "delins".
WORD = re.compile(r"(DEL|INS).*|ALA|ARG|ASN|ASP|CYS|GLN|GLY|HIS|ILE|LYS|MET|PHE|SER|TER|THR|TRP|TYR|VAL")


@dataclass(slots=True)
class Entry:
    """The reader's final answer for a line. A supported line that has no sequence was refused."""

    name: str
    sequence: str | None
    is_supported: bool = True


@dataclass(slots=True)
class _Variant:
    """A note that only substitutes letters, and so can't be judged before its parent."""

    name: str
    parent: str
    substitutions: list[tuple[str, str, str]]  # The old letter, its position and the new letter.


def read_notes(text):
    """Returns an Entry for each original and variant, in order. A parent may be on any line."""
    entries = {}  # A variant has None here while it waits.
    waiting = {}  # The variants that wait for each parent.
    for raw_line in text.split("\n"):
        line = raw_line.partition("#")[0].strip()
        if not line:
            continue

        note = _parse(line)
        if isinstance(note, Entry):
            _record(note, entries, waiting)
        elif parent := entries.get(note.parent):
            _record(_substitute(note, parent), entries, waiting)
        else:
            entries[note.name] = None
            waiting.setdefault(note.parent, []).append(note)

    # A variant that still waits is refused, since an ancestor is missing or in a circle.
    return [entry or Entry(name, None) for name, entry in entries.items()]


def _record(entry, entries, waiting):
    """Records an entry, which is final, and then those of the descendants that waited for it."""
    ready = [entry]
    while ready:
        entry = ready.pop()
        entries[entry.name] = entry
        for child in waiting.pop(entry.name, ()):
            ready.append(_substitute(child, entry))


def _parse(line):
    """Returns the line's Entry if no other line can affect it, and otherwise a _Variant."""
    if original := ORIGINAL_LINE.fullmatch(line):
        name, written = original.groups()

        # This reader only counts 1, 2, 3, so it can't use an original's own list of positions.
        if "(" in written:
            return Entry(name, None, is_supported=False)
        return Entry(name, "".join(written.split()))

    if variant := VARIANT_LINE.fullmatch(line):
        name, parent, edits = variant.groups("")
        substitutions = list(map(SUBSTITUTION.fullmatch, EDIT.findall(edits)))

        # Positions shift after an insertion or a deletion, and this reader never learned to follow them.
        if not all(substitutions):
            return Entry(name, None, is_supported=False)
        return _Variant(name, parent, list(map(re.Match.groups, substitutions)))

    raise ValueError(f"not a note: {line!r}")


def _substitute(variant, parent):
    if parent.sequence is None:  # The variant is refused or unsupported, as its parent is.
        return Entry(variant.name, None, parent.is_supported)

    letters = list(parent.sequence)
    for old, position, new in variant.substitutions:
        index = int(position) - 1
        if parent.sequence[index : index + 1] != old:
            return Entry(variant.name, None)
        letters[index] = new
    return Entry(variant.name, "".join(letters))


def write_notes(seed, length, count, alphabet=AMINO_ACIDS):
    """Makes up an original and `count` variants. Returns their notes, and each one's true sequence.

    Like an engineer, it counts from the original or from the parent and doesn't say which.
    """
    rng = random.Random(seed)
    original = "".join(rng.choices(alphabet, k=length))
    names, lines = ["WT"], [f"WT: {original}"]

    # A chain has a (letter, position in the original) for each letter. An inserted one has no position.
    chains = [[(letter, index + 1) for index, letter in enumerate(original)]]
    plans = []
    for number in range(1, count + 1):
        if plans and rng.random() < 0.1:
            parent, replacements = rng.choice(plans)  # Someone makes the same variant again.
        else:
            parent = rng.randrange(len(chains))
            replacements = _choose_replacements(rng, chains[parent], alphabet)
            plans.append((parent, replacements))

        words = _write_edits(rng, chains[parent], replacements)
        names.append(f"V{number}")
        lines.append(f"V{number} = {names[parent]} + {' '.join(words)}")
        chains.append(_replace(chains[parent], replacements))

    sequences = ["".join(letter for letter, _ in chain) for chain in chains]
    return "".join(line + "\n" for line in lines), sequences


def _choose_replacements(rng, chain, alphabet):
    """Returns the letters that replace each of a few indexes of the chain."""
    replacements = {}
    for index in rng.sample(range(len(chain)), min(rng.randint(1, 3), len(chain))):
        letter, roll = chain[index][0], rng.random()
        if roll < 0.15 and len(chain) > 3:  # Three deletions have to leave a letter to edit.
            replacements[index] = ""
        elif roll < 0.3:
            replacements[index] = letter + "".join(rng.choices(alphabet, k=rng.randint(1, 2)))
        else:
            replacements[index] = rng.choice(alphabet.replace(letter, ""))
    return replacements


def _write_edits(rng, chain, replacements):
    from_original = all(chain[index][1] for index in replacements) and rng.random() < 0.5
    words = []
    for index, replacement in replacements.items():
        letter, position = chain[index]
        spelled = "delins" + replacement if WORD.fullmatch(replacement) else replacement or "del"
        words.append(f"{letter}{position if from_original else index + 1}{spelled}")
    rng.shuffle(words)
    return words


def _replace(chain, replacements):
    child = list(chain)
    for index in sorted(replacements, reverse=True):
        positions = [chain[index][1]] + [None] * len(replacements[index])
        child[index : index + 1] = zip(replacements[index], positions)
    return child
