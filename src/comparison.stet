// Compares this reader with the old Python one, on the cases that the old one can read.
import ./edits { letters_text }
import ./lineage { Variant }
import ./old_tool { OldTool }

// A reader that refused the note has no sequence.
pub data Difference { name: Text, old_sequence: Text?, new_sequence: Text? }
pub data Comparison { agreed: Size, skipped: Size, differences: List<Difference> }

pub table Breakdown | message: Str {
  no_answer         | "the old reader didn't answer"
  other_names       | "the old reader found different names in the notes"
}

// `variants` is what this reader made of `notes`. The old one parses the text for itself.
pub fn with_old_reader(notes: Str, variants: [Variant]) -> Comparison {
  // Every original and variant is accounted for.
  claim if succeeds {
    result.agreed + result.skipped + result.differences.size == variants.size
  }

  // The old reader doesn't know about byte-order marks.
  :ok(entries) = OldTool.read_notes(notes.trim_prefix("\u{feff}")) else fail Breakdown.no_answer
  if entries.map(entry => entry.name) != variants.map(variant => variant.name) {
    fail Breakdown.other_names
  }

  var comparison = Comparison { agreed: 0, skipped: 0, differences: [] }
  for at, variant in variants {
    old_sequence: Text? = match entries[at].answer {
      :sequence(sequence) => sequence
      :refused => none
      :unsupported => {
        comparison.skipped += 1
        continue
      }
    }

    new_sequence = variant.sequence().map(letters => letters_text(letters))
    if new_sequence == old_sequence {
      comparison.agreed += 1
    } else {
      comparison.differences.push(Difference { name: variant.name, old_sequence, new_sequence })
    }
  }

  comparison
}

pub fn Comparison.report(self) -> Text {
  var report = ""
  for difference in @differences {
    report.add("{difference.name}: differs\n")
    report.add("  old: {difference.old_sequence else "no sequence"}\n")
    report.add("  new: {difference.new_sequence else "no sequence"}\n\n")
  }

  report + "same: {@agreed}, different: {@differences.size}, beyond the old reader: {@skipped}\n"
}
