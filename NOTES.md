# Notes

## Open questions
None.

## Rules that must always hold
1. Accepting a proposal changes what it showed me, and nothing else, not even between its parts. It reopens exactly the days that those parts touch, counted in my home terminal's time zone.
2. Of two overlapping proposals that wait at the same time, I can only ever accept one, and the other is then stale. Accepting makes no other proposal stale.
3. An acceptance or an amendment happens whole or not at all, even in a race or a crash. An amendment leaves me one proposal to answer in place of the old one.
4. Every moment of a day in my log has exactly one duty status: no gaps, and no overlaps, within a day or between it and the next.
5. Only I can certify my days or answer my proposals. The office can't change my log, or whether a day is certified, unless I accept.
6. A day never stands as certified with anything in it but what I saw when I certified it. After a restore, that relies on my app loading its days afresh when I log in.
7. A day's history has every version that it has had since histories began, with its periods and the time that I certified it, and ends with the day as it stands. Nobody can alter or remove a version, unless they have the database's password.
8. Every ended day from a working driver's first is either recorded or listed as missing, and never both.
9. No other driver sees my log.
10. No proposal's number is given out twice, even after a restore by README.md's steps.
11. There's always an admin who isn't disabled.
12. An invitation never replaces another unless the admin asks it to.
13. Once an admin is disabled, no code that they made ever lets anyone in, even in a race. Only a code from before the service kept who made it may run out its week.

## Other rules
### Days
- The driver sends a whole day at a time, and neighboring periods with the same status are joined. A request's body can have 64 KiB, which is about 800 periods, or 700 with times written as the server writes them.
- A day can be recorded once it has begun at the home terminal, and certified once it has ended there, even with proposals pending.
- `DAYS_BACK` counts from today's date at the home terminal, and limits only a new day. An older one is 409 `too_old`, which names the earliest date allowed. The year 0 is 400.
- A correction reopens a certified day, as an acceptance does. A day that was never certified stays `uncertified`.
- A recorded day keeps its start and end if its zone's rules later change. A new day beside it has to meet it, so that one may be longer or shorter than the calendar's, and a refusal names the times to use. If an older build left two days out of step, none of a proposal's changes can cover the time that they share or leave out, or cross it.
- A day is missing even if it's now too old to record. A driver who is enabled again owes the days that went by while they were disabled.
- A date that a zone skipped, as Samoa did 2011-12-30, isn't a day, so no missing run begins or ends with it. Leaving one out can make a page short.

### Histories
- An acceptance adds a version even to a day whose periods stay the same. A request that's refused, retried or changes nothing adds none. An edit that's later undone stays `accepted`.
- An `earlier` version keeps the number and any `certified_at` that its day had when histories began, and has no `made_at`.
- Staff who ask for a history without a `driver_id` get 400. An unrecorded day's history is 404, and so is a driver's request for anyone else's.

### Proposals
- A span includes its start and not its end. So an edit that ends at midnight doesn't touch the next day, and spans that only meet don't overlap.
- Changes that overlap are 400 `overlapping_changes`. Sending both forms of request, or neither, is 400, and so is an `only` that's the change's own status.
- A proposal's changes can run for at most 31 times 24 hours, from the earliest start to the latest end, or it's 400 `too_long`. So 31 calendar days are too long if the clocks go back in them.
- Every day under a change has to be recorded, even if that change alters nothing, but a day between changes needn't be.
- A proposal's parts are its changed span, and are worked out against the log as it is then. So one that's made after an acceptance may cover the same time, and be accepted too.
- Parts that meet and share a status are joined. A proposal that then has none is 409 `no_change`, and one with more than 100 is 409 `too_many_parts`.
- A proposal's `span` runs from its first part to its last. In `replaces`, a period that runs on from one part into the next is shown as one.
- A reason or a note has 1 to 500 characters. If a rejection has a body, it has to be JSON with no field but `note`, so a misspelled note is refused and not lost.
- A driver can have 200 proposals pending, and another is 409 `too_many`. Staff can't withdraw one, so the driver rejects it.
- Any of the staff can amend a proposal, and the new one has its own author and time. It's refused as a new proposal would be, except that it's never `too_many`. One that only changes the reason works.
- An amendment's body is checked first (400), then that the proposal exists (404) and is pending (409 `not_pending`), and then its changes against the log.
- A proposal that went stale before causes were kept has no `stale_because`.
- Proposals are numbered across the fleet, so the gaps between a driver's own show how many the others get.

### Accounts
- Nobody is both a driver and staff.
- An invitation's time zone is `UTC`, or a known name that has a slash and doesn't begin `Etc/`. Once the driver has joined, their zone is fixed, since a change would move the midnights of days that they've certified.
- A code works once, within a week.
- A name is `already_invited` even as a retry, in other capitals, or after its code has ended. `again` keeps its `id` and replaces any time zone, and is 404 for a name that nobody has. Either way, a name that has joined, is disabled or is in the other role is 409 `taken`.
- An admin who disables or enables another with a missing or wrong password gets 403, and so does one who names their own account. Guessing is slowed as at login, and after ten wrong passwords, a try within 30 s of the last may get 429.
- Disabling someone ends their sessions, and any code that they were to join by. Starting the service with a disabled admin's `ADMIN_NAME` doesn't let them back.
- Nothing is deleted. A disabled driver's log stays, and so do a disabled person's proposals, which can still be accepted. A superseded proposal stays in the lists, and shows what it did.
- A session lasts 30 days, and a new password ends all of that person's others. A person can have 20, and another login ends the one that was least recently used.
