// This file is only here for its proofs. A generic function's claims are proved for the types that
// it's called with. The demo's keys are a variant and the large test's are Text, and these are the
// other kinds that README.md names.
import ./quarantine { Duplicates, Record, Report, Step, is_one_line }

pub fn check_numbers(
  records: [Record<Int>],
  existing: Set<Int>,
  duplicates: Duplicates,
) -> Report<Int> {
  quarantine.check(records, existing, duplicates)
}

pub fn check_pairs(
  records: [Record<(Text, Int)>],
  existing: Set<(Text, Int)>,
  duplicates: Duplicates,
) -> Report<(Text, Int)> {
  quarantine.check(records, existing, duplicates)
}

pub fn chain_of_pairs(report: Report<(Text, Int)>, index: Size) -> List<Step<(Text, Int)>> {
  require index < report.verdicts.size

  report.chain(index)
}

// An explanation is one line. With this claim on `explain` itself, its indexes would only count as
// proved for this package's keys, and `stet add` and `stet release` would refuse the package.
pub fn explain_texts(
  report: Report<Text>,
  index: Size,
  name: fn(Size) -> Text,
  max_links: Size,
) -> Text {
  require index < report.verdicts.size
  claim is_one_line(result)

  report.explain(index, name, max_links)
}
