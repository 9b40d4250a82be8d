// Compares this reader with the old Python one, on the cases that the old one can read.
import ./edits { letters_text }
import ./lineage { Variant }
import ./old_tool { Entry }

// A reader that refused the note has no sequence.
pub data Difference { name: Text, old_sequence: Text?, new_sequence: Text? }
pub data Comparison { agreed: Size, skipped: Size, differences: List<Difference> }

pub table Breakdown | message: Str {
  no_answer         | "the old reader didn't answer"
  other_names       | "the old reader found different names in the notes"
}

// `variants` is what this reader made of `notes`. The old one parses the text for itself.
pub fn with_old_reader(notes: Str, variants: [Variant]) -> Comparison {
  // Every original and variant is accounted for.
  claim if succeeds {
    result.agreed + result.skipped + result.differences.size == variants.size
  }

  // The old reader doesn't know about byte-order marks.
  entries = old_tool.read(notes.trim_prefix("\u{feff}")) else fail Breakdown.no_answer
  if entries.map(entry => entry.name) != variants.map(variant => variant.name) {
    fail Breakdown.other_names
  }

  tally(entries, variants)
}

// Whether the old reader could read a note, and made something else of it.
spec fn differs(entry: Entry, variant: Variant) -> Bool {
  match entry.answer {
    :sequence(old_letters) =>
      not (variant.sequence() is some(letters) and letters == old_letters.bytes)
    :refused => variant.sequence() is not none
    :unsupported => false
  }
}

fn tally(entries: [Entry], variants: [Variant]) -> Comparison {
  require entries.size == variants.size
  claim result.agreed + result.skipped + result.differences.size == variants.size

  // No difference is hidden or made up, and only what the old reader can't read is skipped.
  claim result.differences.map(difference => difference.name)
    == range_list(0, variants.size)
      .filter(at => differs(entries[at], variants[at]))
      .map(at => variants[at].name)
  claim result.skipped == entries.count(entry => entry.answer == :unsupported)

  var comparison = Comparison { agreed: 0, skipped: 0, differences: [] }
  for at, variant in variants {
    old_sequence: Text? = match entries[at].answer {
      :sequence(sequence) => sequence
      :refused => none
      :unsupported => {
        comparison.skipped += 1
        continue
      }
    }

    new_sequence = variant.sequence().map(letters => letters_text(letters))
    if new_sequence == old_sequence {
      comparison.agreed += 1
    } else {
      comparison.differences.push(Difference { name: variant.name, old_sequence, new_sequence })
    }
  }

  comparison
}

pub fn Comparison.report(self) -> Text {
  var report = ""
  for difference in @differences {
    report.add("{difference.name}: differs\n")
    report.add("  old: {difference.old_sequence else "no sequence"}\n")
    report.add("  new: {difference.new_sequence else "no sequence"}\n\n")
  }

  report + "same: {@agreed}, different: {@differences.size}, beyond the old reader: {@skipped}\n"
}
