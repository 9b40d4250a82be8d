"""The older tool: writes made-up variant notes, and reads the ones that only substitute letters.

    WT: MKTAYIAKQR
    V1 = WT + K2R A4G
"""

import random
import re
from dataclasses import dataclass

AMINO_ACIDS = "ACDEFGHIKLMNPQRSTVWY"

ORIGINAL_LINE = re.compile(r"([\w.-]+)\s*:(.*)")

# The edits keep any white space after them. If two neighboring parts could both match a run of it,
# the time would grow with the square of its length.
VARIANT_LINE = re.compile(r"([\w.-]+)\s*=\s*([\w.-]+)\s*(?:\+(.*?))?(?:\((?:original|parent)\))?")

SUBSTITUTION = re.compile(r"([A-Z])0*([1-9][0-9]*)([A-Z])")

# Letters that look like a word, which a note may only have after "delins".
WORD = re.compile(r"(DEL|INS).*|ALA|ARG|ASN|ASP|CYS|GLN|GLY|HIS|ILE|LYS|MET|PHE|SER|TER|THR|TRP|TYR|VAL")


@dataclass
class Entry:
    """What the reader made of a line. With no sequence, it either refused the line or can't read it."""

    name: str
    sequence: str | None
    is_supported: bool = True


def read_notes(text):
    """Returns an Entry for each original and variant, in order. A parent may be on any line."""
    entries, waiting = {}, {}
    for raw_line in text.split("\n"):
        line = raw_line.partition("#")[0].strip()
        if original := ORIGINAL_LINE.fullmatch(line):
            entry = _read_original(original[1], original[2])
        elif variant := VARIANT_LINE.fullmatch(line):
            words = re.findall(r"[^\s,/+]+", variant[3] or "")
            entry = _read_variant(variant[1], entries.get(variant[2]), words)
            if entry.sequence is None and entry.is_supported:  # An ancestor may be still to come.
                waiting.setdefault(variant[2], []).append((entry.name, words))
        elif line:
            raise ValueError(f"not a note: {line!r}")
        else:
            continue
        entries[entry.name] = entry
        if entry.name in waiting:
            _read_descendants(entry, entries, waiting)
    return list(entries.values())


def _read_descendants(ancestor, entries, waiting):
    """Reads again each variant that was refused for want of this ancestor."""
    ready = [ancestor]
    while ready:
        entry = ready.pop()
        entries[entry.name] = entry
        if entry.sequence is not None or not entry.is_supported:
            ready += [_read_variant(name, entry, words) for name, words in waiting.pop(entry.name, [])]


def _read_original(name, written):
    # This reader only counts 1, 2, 3, so it can't use an original's own list of positions.
    if "(" in written:
        return Entry(name, None, is_supported=False)
    return Entry(name, "".join(written.split()))


def _read_variant(name, parent, words):
    substitutions = [SUBSTITUTION.fullmatch(word) for word in words]

    # Positions shift after an insertion or a deletion, and this reader never learned to follow them.
    if not all(substitutions) or (parent and not parent.is_supported):
        return Entry(name, None, is_supported=False)
    if parent is None or parent.sequence is None:
        return Entry(name, None)

    letters = list(parent.sequence)
    for old, position, new in (substitution.groups() for substitution in substitutions):
        index = int(position) - 1
        if parent.sequence[index : index + 1] != old:
            return Entry(name, None)
        letters[index] = new
    return Entry(name, "".join(letters))


def write_notes(seed, length, count, alphabet=AMINO_ACIDS):
    """Makes up an original and `count` variants. Returns their notes, and each one's true sequence.

    Like an engineer, it counts from the original or from the parent and doesn't say which.
    """
    rng = random.Random(seed)
    original = "".join(rng.choices(alphabet, k=length))
    names, lines = ["WT"], [f"WT: {original}"]

    # A chain has a (letter, position in the original) for each letter. An inserted one has no position.
    chains = [[(letter, index + 1) for index, letter in enumerate(original)]]
    plans = []
    for number in range(1, count + 1):
        if plans and rng.random() < 0.1:
            parent, replacements = rng.choice(plans)  # Someone makes the same variant again.
        else:
            parent = rng.randrange(len(chains))
            replacements = _choose_replacements(rng, chains[parent], alphabet)
            plans.append((parent, replacements))

        words = _write_edits(rng, chains[parent], replacements)
        names.append(f"V{number}")
        lines.append(f"V{number} = {names[parent]} + {' '.join(words)}")
        chains.append(_replace(chains[parent], replacements))

    sequences = ["".join(letter for letter, _ in chain) for chain in chains]
    return "".join(line + "\n" for line in lines), sequences


def _choose_replacements(rng, chain, alphabet):
    """Returns the letters that replace each of a few indexes of the chain."""
    replacements = {}
    for index in rng.sample(range(len(chain)), min(rng.randint(1, 3), len(chain))):
        letter, roll = chain[index][0], rng.random()
        if roll < 0.15 and len(chain) > 3:  # Three deletions have to leave a letter to edit.
            replacements[index] = ""
        elif roll < 0.3:
            replacements[index] = letter + "".join(rng.choices(alphabet, k=rng.randint(1, 2)))
        else:
            replacements[index] = rng.choice(alphabet.replace(letter, ""))
    return replacements


def _write_edits(rng, chain, replacements):
    from_original = all(chain[index][1] for index in replacements) and rng.random() < 0.5
    words = []
    for index, replacement in replacements.items():
        letter, position = chain[index]
        spelled = "delins" + replacement if WORD.fullmatch(replacement) else replacement or "del"
        words.append(f"{letter}{position if from_original else index + 1}{spelled}")
    rng.shuffle(words)
    return words


def _replace(chain, replacements):
    child = list(chain)
    for index in sorted(replacements, reverse=True):
        positions = [chain[index][1]] + [None] * len(replacements[index])
        child[index : index + 1] = zip(replacements[index], positions)
    return child
