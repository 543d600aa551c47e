// The stretches of time that a proposal changes, and the duty status that it gives to each.
import json { Json }
import ./timeline { Period, Span, Status, Timeline }

// A part is a piece of a proposal, and a `Period` is a piece of a log. They hold the same facts,
// but a part is written as staff write a change, with its times in a `span`. Both shapes are stored
// and sent as JSON, so neither can take the other's place.
pub data Part { span: Span, status: Status }
pub Part is Json

// They're in order of time, and any two that meet have different statuses.
pub type Parts { pub readonly items: List<Part> }
  claim @items.size > 0
  claim every i in 1..@items.size {
    @items[i - 1].span.end < @items[i].span.start
      or (@items[i - 1].span.end == @items[i].span.start
        and @items[i - 1].status != @items[i].status)
  }

pub Parts is Json { is_saved = true }

// Whether the moment is in one of the parts.
pub spec fn Parts.has(self, moment: Moment) -> Bool {
  any each in @items { each.span.has(moment) }
}

// Whether one of the parts gives this status to this moment.
pub spec fn Parts.gives(self, moment: Moment, status: Status) -> Bool {
  any each in @items { each.span.has(moment) and each.status == status }
}

pub fn Parts.new(periods: [Period]) -> Parts {
  proved require periods.size > 0 and timeline.is_tidy(periods)
  claim every moment: Moment, status: Status {
    result.gives(moment, status) == timeline.shows(periods, moment, status)
  }

  Parts { items: periods.map(period => Part { span: period.span(), status: period.status }) }
}

// From the start of the first part to the end of the last, with whatever lies between them.
pub fn Parts.extent(self) -> Span {
  claim every each in @items { result.contains(each.span) }

  Span { start: @items[0].span.start, end: @items[@items.size - 1].span.end }
}

// Returns none if there are several parts.
pub fn Parts.sole_status(self) -> Status? {
  if @items is [sole] { sole.status } else { none }
}

pub fn Parts.touches(self, span: Span) -> Bool {
  claim result == any moment: Moment { @has(moment) and span.has(moment) }

  @items.any(each => each.span.overlaps(span))
}

pub fn Parts.overlaps(self, other: Parts) -> Bool {
  claim result == any moment: Moment { @has(moment) and other.has(moment) }

  other.items.any(each => @touches(each.span))
}

// Returns the timeline with each part's status throughout that part.
pub fn Parts.applied_to(self, before: Timeline) -> Timeline {
  claim result.span() == before.span()
  claim every moment: Moment, status: Status {
    result.shows(moment, status)
      == if @has(moment) and before.span().has(moment) {
        @gives(moment, status)
      } else {
        before.shows(moment, status)
      }
  }

  proof @are_in_order()
  var after = before
  for at, each in @items {
    invariant after.span() == before.span()
    invariant every moment: Moment, status: Status {
      after.shows(moment, status)
        == if before.span().has(moment) and @items[..at].any(done => done.span.has(moment)) {
          any done in @items[..at] { done.span.has(moment) and done.status == status }
        } else {
          before.shows(moment, status)
        }
    }

    if each.span.overlaps(before.span()) { after = after.relabeled(each.span, each.status) }
  }

  after
}

// Whether the two timelines give the same status to each moment of each part.
pub fn Parts.is_same_in(self, one: Timeline, other: Timeline) -> Bool {
  claim result == every moment: Moment, status: Status {
    if @has(moment) { one.shows(moment, status) == other.shows(moment, status) }
  }

  @items.all(each => one.agrees_with(other, each.span))
}

proof fn Parts.are_in_order(self) {
  claim every j in 0..@items.size {
    every i in 0..j { @items[i].span.end <= @items[j].span.start }
  }
}
