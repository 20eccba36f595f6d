// This file is only here for its proofs. A generic function's claims are proved for the types that
// it's called with. The demo's keys are a variant and the large test's are Text, and these are the
// other kinds that README.md names.
import ./quarantine { Duplicates, Record, Report, Step }

pub fn check_numbers(
  records: [Record<Int>],
  existing: Set<Int>,
  duplicates: Duplicates,
) -> Report<Int> {
  quarantine.check(records, existing, duplicates)
}

pub fn check_pairs(
  records: [Record<(Text, Int)>],
  existing: Set<(Text, Int)>,
  duplicates: Duplicates,
) -> Report<(Text, Int)> {
  quarantine.check(records, existing, duplicates)
}

pub fn chain_of_pairs(report: Report<(Text, Int)>, index: Size) -> List<Step<(Text, Int)>> {
  require index < report.verdicts.size

  report.chain(index)
}
