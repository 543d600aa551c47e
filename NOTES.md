# Notes

## Open questions
1. **May a new proposal cover time that an accepted one has already changed?** SPEC.md says that two proposals whose changed spans overlap can't both be accepted. This is read as being about proposals that wait at the same time. One that's made after the acceptance is made against the edited log, and may be accepted. Otherwise the office could never redo a stale proposal, or correct its own correction.
2. **How does a log get in?** SPEC.md doesn't say. Here the driver sends a whole day at a time, and may correct it later. A day that was never sent isn't listed, and can't be edited or certified.
3. **What if a driver forgets their password?** There's no reset, because the service sends no mail, and a reset by the office would let the office certify as that driver.
4. **What if a driver moves to a terminal in another time zone?** Their zone is fixed once they've joined, since a change would move the midnights of days that they've certified.

## Rules that must always hold
1. An edit that I accept reopens exactly the days that its changed span touches, counted in my home terminal's time zone.
2. Every moment of a day in my log has exactly one duty status: no gaps, and no overlaps.
3. Of two overlapping proposals, I can only ever accept one, and the other is then stale.
4. Only I can certify my days or answer my proposals, and the office can't change my log unless I accept.
5. A day never stands as certified with anything in it but what I saw when I certified it.
6. Accepting a proposal changes what it showed me, and nothing else.
7. No other driver sees my log.
