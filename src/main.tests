// Limits on time and memory. The tests of whole commands are in scenes/.
import tasks
import ./helpers { doubtful_pairs, every_outcome }

test "damaged notes don't crash or hang the reader" (position: u16, new_byte: u8?) {
  var input = copy every_outcome.bytes
  index = Int(position) % input.size
  if new_byte is some(byte) { input[index] = byte } else { input.truncate(index) }
  _ = tasks.isolated(limits: tasks.Limits { cpu: :total(1s), memory: 1 << 28 }, () => {
    report.text(read_variants(input.utf8_lossy())).size catch _ { 0 }
  })
}

test "a lineage with a billion histories doesn't lose the report" {
  written = doubtful_pairs(30) + "Other = WT + K2R"
  printed = tasks.isolated(limits: tasks.Limits { memory: 1 << 26 }, () => {
    report.text(read_variants(written))
  })

  expect printed.contains("V10: blocked\n  its parent V9 has too many histories")
  expect printed.contains("Last: blocked\n") and printed.contains("Other: resolved")
}
