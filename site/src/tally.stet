// Counts of one apprentice's standings.
import ../../src/progress { Standing }

// A pattern with extra credit is counted as passed too.
pub data Tally { passed: Int, extra_credit: Int, test_pieces_passed: Int }

pub fn Tally.new(standings: [Standing]) -> Tally {
  Tally {
    passed: standings.count(it => it.verdict.grade.is_pass()),
    extra_credit: standings.count(it => it.verdict.grade is :extra_credit),
    test_pieces_passed: standings.count(it => it.is_test_piece and it.verdict.grade.is_pass()),
  }
}
