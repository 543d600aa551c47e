// How old a day may be when it's first recorded. This stops a device whose clock is wrong.
import error
import settings
import time { Date }

type DaysBack = Int where 1 <= it <= 36_500

pub data AgeLimit { days_back: DaysBack }

pub fn AgeLimit.from_settings() -> AgeLimit {
  AgeLimit { days_back: settings.int("DAYS_BACK", 1, 36_500) else 730 }
}

// `today` is the date at the driver's home terminal.
pub fn AgeLimit.check(self, date: Date, today: Date) {
  claim succeeds == (today.day_number() - date.day_number() <= @days_back)

  earliest = today.plus_days(-@days_back) else return  // No date is that old.
  if date < earliest {
    fail error.conflict("A new day can't be earlier than {written(earliest)}.", code: "too_old")
  }
}

// An error's message can hold numbers, but not a Date or padded text.
fn written(date: Date) -> error.Sentence {
  "{date.year}-{date.month / 10}{date.month % 10}-{date.day / 10}{date.day % 10}"
}
