// Loads and saves a driver's own log.
import time { Date }
import server/db { Tx }
import ./access { Driver }
import ./day { Day }

pub fn find_day(edit tx: Tx, driver: Driver, date: Date) -> Day? {
  tx.one<Day>("select * from {access.own_days(driver)} where date = {date}")
}

pub fn add_day(edit tx: Tx, driver: Driver, day: Day) { tx.insert(access.own_days(driver), day) }
