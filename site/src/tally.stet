// Counts of standings, for one apprentice or for one pattern.
import ../../src/progress { Standing }

// Those who have extra credit are counted as having passed too.
pub data Tally { passed: Int, extra_credit: Int, still_trying: Int, test_pieces_passed: Int }

pub fn Tally.new(standings: [Standing]) -> Tally {
  Tally {
    passed: standings.count(it => it.verdict.grade.is_pass()),
    extra_credit: standings.count(it => it.verdict.grade is :extra_credit),
    still_trying: standings.count(it => not it.verdict.grade.is_pass()),
    test_pieces_passed: standings.count(it => it.is_test_piece and it.verdict.grade.is_pass()),
  }
}
