// Chooses where a plan checks one condition's rate limit, from the time in which it was needed.
//
// That time is pooled, and the check's eight pairs are spread over the pool. But a use may be
// needed in a span for each crossing of a cheaper, shared condition, which is too many to keep for
// every request. Such a use only proposes the pairs that would check it alone. In the end the pool
// makes a proposal too, and each proposal supplies a share of the eight.

must only panic explicitly

import ./span_index { SpanIndex }
import ./spans { Spans, Time }
import ./spot_check { Pair, have_time, spread_pairs }
import ./timeline { Timeline }

// A use with more spans than this makes its own proposal. That moves samples, so NOTES.md gives the
// number. It isn't tied to the spare spans of shelf.stet, and either can change without the other.
const max_pooled_spans = 64

pub type Need { pool: SpanIndex = SpanIndex(), proposals: List<Proposal> = [] }

// The pairs that would check some moments, and how many moments those were.
type Proposal { pairs: List<Pair>, duration: F64 }
  claim @pairs.size == 8

fn Proposal.last_moment(self) -> Time { @pairs[@pairs.size - 1].later }

// It may be checked at this moment.
pub spec fn Need.has(self, time: Int) -> Bool {
  @pool.has(time) or any proposal in @proposals { have_time(proposal.pairs, time) }
}

pub fn Need.new() -> Need {
  claim every time: Int { not result.has(time) }

  Need {}
}

pub fn Need.add(edit self, wanted: Spans) {
  claim every time: Int {
    if @has(time) { (old self).has(time) or wanted.has(time) }
  }

  if wanted.list.size <= max_pooled_spans {
    @pool.add(wanted)
  } else {
    propose(Timeline.of(wanted), edit @proposals)
  }
}

// The proposals' durations are laid end to end, starting with the one that ends last. Each pair
// comes from the proposal that's this many eighths of the way along. They're shuffled, so that a
// proposal which supplies several has them far apart.
const eighths = [7.0, 3.0, 5.0, 1.0, 6.0, 2.0, 4.0, 0.0]

// The pairs of the one check, which end with the last moment that was needed.
pub fn Need.choose_pairs(self) -> List<Pair> {
  claim result.size <= 8 and every pair in result { @has(pair.earlier) and @has(pair.later) }

  var proposals = copy @proposals
  propose(@pool.timeline(), edit proposals)
  proposals.sort_by(proposal => proposal.last_moment())

  var total = 0.0, pairs = List<Pair>()
  for proposal in proposals { total += proposal.duration }
  for at, eighth in eighths {
    if proposal_at(total * eighth / 8.0, proposals) is some(proposal) {
      pairs.push(proposal.pairs[at])
    }
  }

  pairs
}

fn propose(needed: Timeline, edit proposals: List<Proposal>) {
  pairs = spread_pairs(needed)
  if not pairs.is_empty() {
    proposals.push(Proposal { pairs, duration: F64(needed.duration()) })
  }
}

// The one that's reached by counting this many moments back through their durations, if there are
// any.
fn proposal_at(distance: F64, proposals: [Proposal]) -> read Proposal? {
  var left = distance
  for proposal in reverse proposals {
    left -= proposal.duration
    if left < 0.0 { return proposal }
  }

  none
}
