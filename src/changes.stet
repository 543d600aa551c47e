// What staff ask for in one proposal, before it's compared with the log.
import error
import json { Json }
import ./timeline { Span, Status }

// If it has `only`, it relabels just the time that now has that status.
pub data Change { span: Span, status: Status, only: Status? = none }
  where only != status, "must have an `only` that differs from its status"

pub Change is Json

// They're in order of time, and may meet.
pub type Changes { pub readonly items: List<Change> }
  claim @items.size > 0
  claim every i in 1..@items.size { @items[i - 1].span.end <= @items[i].span.start }

// `sent` can be in any order.
pub fn Changes.new(sent: [Change]) -> Changes {
  require sent.size > 0
  claim succeeds == every j in 0..sent.size {
    every i in 0..j { not sent[i].span.overlaps(sent[j].span) }
  }

  claim if succeeds { is_permutation(result.items, sent) }

  items = sent.sorted_by(change => change.span.start)
  for i in 1..items.size {
    if items[i - 1].span.overlaps(items[i].span) {
      fail error.bad_request("Two of the changes overlap.", code: "overlapping_changes")
    }
  }

  Changes { items }
}

// From the earliest start to the latest end.
pub fn Changes.extent(self) -> Span {
  claim every change in @items { result.contains(change.span) }

  Span { start: @items[0].span.start, end: @items[@items.size - 1].span.end }
}
