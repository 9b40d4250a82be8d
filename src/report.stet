// Words what the `read` command prints.
import ./duplicates
import ./edits { letters_text }
import ./lineage { Candidate, Outcome, Variant }
import ./notes { Sequence }
import ./positions
import ./verdicts { Mismatch }

// A paragraph for each variant, and then a line for each group of duplicates.
pub fn text(variants: [Variant]) -> Text {
  // No variant is left out or moved.
  claim variants.flat_map(variant => paragraph(variant).bytes).is_prefix_of(result.bytes)

  var report = ""
  for variant in variants { report.add(paragraph(variant)) }

  groups = duplicates.find(variants)
  if groups.is_empty() { report.add("no duplicates\n") }
  for group in groups {
    report.add("duplicates: {group.map(at => variants[at].name).join(" ")}\n")
  }

  report
}

fn paragraph(variant: Variant) -> Text {
  claim result.starts_with("{variant.name}: ")

  "{variant.name}: {describe(variant.outcome)}\n"
}

fn describe(outcome: Outcome) -> Text {
  match outcome {
    :original(sequence) => "original\n{describe_original(sequence)}"
    :resolved(candidate) => "resolved, {describe_candidate(candidate, indent: "  ")}"
    :ambiguous(candidates) => "ambiguous\n"
      + candidates.map(each => "  {describe_candidate(each, indent: "    ")}").join("")
    :empty => "empty\n  its note deletes every letter\n"
    :mismatched(mismatches) => "mismatched\n" + mismatches.map(describe_mismatch).join("")
    :blocked(:no_sequence(parent)) => "blocked\n  its parent {parent} has no sequence\n"
    :blocked(:too_many_histories(parent)) =>
      "blocked\n  its parent {parent} has too many histories; state the numbering in its lineage\n"
    :orphaned(parent) => "orphaned\n  its parent {parent} isn't in the file\n"
  }
}

fn describe_original(sequence: Sequence) -> Text {
  letters = "  sequence: {letters_text(sequence.letters)}\n"
  declared = sequence.declared else return letters
  letters + "  numbered: {positions.list_text(declared)}\n"
}

fn describe_candidate(candidate: Candidate, indent: Str) -> Text {
  numberings = candidate.numberings.map(numbering => "the {numbering}").join(" or ")
  words = candidate.changes.map((position, change) => edits.shorthand(position, change))
  changes: Text = if words.is_empty() { "none" } else { words.join(" ") }
  "counting from {numberings}\n"
    + "{indent}changes from {candidate.original}: {changes}\n"
    + "{indent}sequence: {letters_text(candidate.letters)}\n"
}

fn describe_mismatch(mismatch: Mismatch) -> Text {
  misfit = mismatch.misfit
  problem = if misfit.found is some(found) {
    "position {misfit.position} has {Char(found)}, not {Char(misfit.claimed)}"
  } else {
    "no letter has position {misfit.position}"
  }

  "  counting from the {mismatch.numbering}, {problem}\n"
}
