// The rules that are proved of every action that's passed to `logbook.update`, including any that's
// added later.
import error
import ./day { Day }
import ./excerpt { Excerpt }
import ./timeline { Status }

// Takes the action, and does nothing else.
pub fn keep_rules(edit excerpt: Excerpt, action: pure fn(edit Excerpt) fails error.Error) {
  spec loaded = old excerpt.span

  // ## Days

  // No day is added, dropped or moved.
  claim if succeeds {
    excerpt.days.size == (old excerpt.days).size and every at, was in old excerpt.days {
      excerpt.days[at].date == was.date and excerpt.days[at].span == was.span
    }
  }

  // A day that changes isn't certified, and can't be certified by a driver who saw it earlier.
  claim if succeeds {
    every at, was in old excerpt.days {
      is_now = excerpt.days[at]
      is_now.version >= was.version
        and (is_now.timeline == was.timeline
          or (is_now.state != :certified and is_now.version > was.version))
    }
  }

  // A certified day stays as it is until an edit reopens it, and only such a day is called
  // reopened.
  claim if succeeds {
    every at, was in old excerpt.days {
      is_now = excerpt.days[at]
      is_now == was
        or is_now.is_edited_form_of(was)
        or (was.state != :certified and is_now.state == :certified)
    }
  }

  // A version is never altered, or skipped.
  claim if succeeds {
    every at, was in old excerpt.days {
      excerpt.days[at].is_same_version_as(was) or excerpt.days[at].version == was.version + 1
    }
  }

  // ## Proposals

  // A proposal is never altered, and its outcome is final.
  claim if succeeds {
    excerpt.proposals.size == (old excerpt.proposals).size
      and every at, was in old excerpt.proposals {
        is_now = excerpt.proposals[at]
        is_now == was
          or (was.is_pending()
            and not is_now.is_pending()
            and (is_now.id, is_now.parts) == (was.id, was.parts))
      }
  }

  // A proposal that goes stale says why.
  claim if succeeds {
    every at, was in old excerpt.proposals {
      is_now = excerpt.proposals[at]
      if was.is_pending() and is_now.state == :stale { is_now.stale_because is not none }
    }
  }

  // Once a proposal is accepted, no other that overlaps it is, or still can be.
  claim if succeeds {
    every at, one in old excerpt.proposals {
      every other_at, other in old excerpt.proposals {
        if at != other_at
            and one.is_pending()
            and other.is_pending()
            and one.parts.value.overlaps(other.parts.value)
            and excerpt.proposals[at].state == :accepted {
          excerpt.proposals[other_at].state == :stale
        }
      }
    }
  }

  // ## Proposals and the days under them

  // A proposal is only accepted along with all of its parts, which leave no day that they touch
  // certified.
  claim if succeeds {
    every at, was in old excerpt.proposals {
      every day in excerpt.days {
        if was.is_pending()
            and excerpt.proposals[at].state == :accepted
            and was.parts.value.touches(day.span) {
          day.state != :certified and every moment: Moment, status: Status {
            if was.parts.value.gives(moment, status) and day.span.has(moment) {
              day.shows(moment, status)
            }
          }
        }
      }
    }
  }

  // No part of an accepted edit is lost for want of a day to put it in.
  claim if succeeds {
    every at, was in old excerpt.proposals {
      every moment: Moment {
        if was.is_pending()
            and excerpt.proposals[at].state == :accepted
            and was.parts.value.has(moment) {
          any day in old excerpt.days { day.span.has(moment) }
        }
      }
    }
  }

  // The log never changes under a proposal that stays pending.
  claim if succeeds {
    every waiting in excerpt.proposals {
      every at, was in old excerpt.days {
        every moment: Moment, status: Status {
          if waiting.is_pending() and waiting.parts.value.has(moment) {
            excerpt.days[at].shows(moment, status) == was.shows(moment, status)
          }
        }
      }
    }
  }

  // ## What was loaded

  // The action stays inside the span that was loaded. Even if it were given the driver's whole log,
  // it would leave alone each row that `logbook.update` doesn't load.
  claim if succeeds {
    every at, was in old excerpt.days {
      (was.span.overlaps(loaded) or excerpt.days[at] == was)
        and every moment: Moment, status: Status {
          loaded.has(moment) or excerpt.days[at].shows(moment, status) == was.shows(moment, status)
        }
    }
  }

  claim if succeeds {
    every at, was in old excerpt.proposals {
      excerpt.proposals[at] == was
        or if excerpt.proposals[at].state == :stale {
          was.parts.value.touches(loaded)
        } else {
          every each in was.parts.value.items { loaded.contains(each.span) }
        }
    }
  }

  action(edit excerpt)
}

// Takes the action under those rules, and returns the versions that it replaced, for the history.
pub fn keep_versions(
  edit excerpt: Excerpt,
  action: pure fn(edit Excerpt) fails error.Error,
) -> List<Day> {
  claim if succeeds { keep_rules returned _ }
  claim if succeeds { excerpt.days.size == (old excerpt.days).size }

  // No version is lost, altered or skipped. Each is returned whole, or else it still stands.
  claim if succeeds {
    every at, was in old excerpt.days {
      is_now = excerpt.days[at]
      is_now.is_same_version_as(was) or (is_now.version == was.version + 1 and result.has(was))
    }
  }

  // Nothing else goes into a history.
  claim if succeeds {
    every kept in result {
      any at, was in old excerpt.days { kept == was and excerpt.days[at].version > was.version }
    }
  }

  before = copy excerpt.days
  keep_rules(edit excerpt, action)
  replaced_versions(before, excerpt.days)
}

fn replaced_versions(before: [Day], after: [Day]) -> List<Day> {
  proved require before.size == after.size
  claim every at, was in before {
    if after[at].version != was.version { result.has(was) }
  }

  claim every kept in result {
    any at, was in before { kept == was and after[at].version != was.version }
  }

  var replaced = List<Day>()
  for at, was in before {
    if after[at].version != was.version { replaced.push(was) }
  }

  replaced
}
