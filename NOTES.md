# Notes

## Open questions
1. **May a new proposal cover time that an accepted one has already changed?** SPEC.md says that two proposals whose changed spans overlap can't both be accepted. This is read as being about proposals that wait at the same time. One that's made after the acceptance is made against the edited log, and may be accepted. Otherwise the office could never redo a stale proposal, or correct its own correction.
2. **How does a log get in?** SPEC.md doesn't say. Here the driver sends a whole day at a time, and may correct it later. A day that was never sent isn't listed, and can't be edited or certified.
3. **What if a driver forgets their password?** There's no reset, because the service sends no mail, and a reset by the office would let the office certify as that driver.
4. **What if a driver moves to a terminal in another time zone?** Their zone is fixed once they've joined, since a change would move the midnights of days that they've certified.
5. **May a driver know how many proposals the others get?** Proposals are numbered across the fleet, so the gaps between a driver's own give that count. They don't say whose those are, or what's in them. Hiding it would take ids of another form.
6. **Must the admin be kept from joining as a driver?** The admin is given each invitation's code, so can use it first and then certify as that driver. The driver only learns of it by finding the code used. That account can be disabled, but its name and its log stay. Closing this would take a way to reach the driver that the office can't read.
7. **How is an admin shut out?** Nobody can disable one, not even a second admin who's added by a new `ADMIN_NAME`. So one who leaves can still read every log, and invite and disable people. Letting admins disable each other would mend that, but a stolen session could then shut out the rest.
8. **Should a driver's correction leave a record?** What it replaces isn't kept. So a driver can undo an accepted edit and certify again, while the proposal still says `accepted`, and only the day's version shows that anything happened. The alternative is to keep every version.
9. **How far back may a driver record?** Any day since the year 1, and none is ever deleted. So one driver could store tens of GB, which would come first in the office's list of days. A limit would also refuse old logs that are brought in late.

## Rules that must always hold
1. An edit that I accept reopens exactly the days that its changed span touches, counted in my home terminal's time zone.
2. Every moment of a day in my log has exactly one duty status: no gaps, and no overlaps, within a day or between it and the next.
3. Of two overlapping proposals that wait at the same time, I can only ever accept one, and the other is then stale.
4. Only I can certify my days or answer my proposals, and the office can't change my log unless I accept.
5. A day never stands as certified with anything in it but what I saw when I certified it.
6. Accepting a proposal changes what it showed me, and nothing else.
7. No other driver sees my log.

## Other rules
- A day can be recorded once it has begun at the home terminal, and certified once it has ended there. Pending proposals don't hold up certifying.
- A day that was never certified stays `uncertified` when it's edited. `reopened` is for one that was.
- Neighboring periods with the same status are joined into one.
- A span includes its start and not its end. So an edit that ends at midnight doesn't touch the next day, and proposals that only meet don't overlap.
- A proposal's changed span runs from the first moment that it changes to the last, even if staff asked for more. Every day in between is touched. One that changes nothing is refused.
- A proposal can cover at most 31 times 24 hours, so 31 calendar days are too long if the clocks go back in them. All of its days have to be recorded, and its reason has 1 to 500 characters. A driver can have 200 pending. Staff can't withdraw one, so the driver rejects it.
- A driver's own correction reopens the day, and makes a pending proposal stale if it changes anything in that proposal's span.
- A request's body can have 64 KiB, which is about 800 periods, or 700 with times written as the server writes them.
- A recorded day keeps its start and end if its zone's rules later change. A new day beside it has to meet it, so that one may be longer or shorter than the calendar's, and a refusal names the times to use. If an older build left two days out of step, no proposal can cover the time that they share or leave out, or cross it.
- Nobody is both a driver and staff.
- An invitation's code works once, within a week. Whoever holds it can use it, so a driver who finds theirs used should have that account disabled. Until someone joins, inviting them again replaces their code and their time zone.
- Nothing is deleted. A disabled driver's log stays, and so do a disabled person's proposals, which can still be accepted.
- A session lasts 30 days, and a new password ends all of that person's others. A person can have 20, and another login ends the one that was least recently used.
