# Notes

## Open questions
None.

## Rules that must always hold
1. An edit that I accept reopens exactly the days that its changed span touches, counted in my home terminal's time zone.
2. Every moment of a day in my log has exactly one duty status: no gaps, and no overlaps, within a day or between it and the next.
3. Of two overlapping proposals that wait at the same time, I can only ever accept one, and the other is then stale.
4. Only I can certify my days or answer my proposals, and the office can't change my log unless I accept.
5. A day never stands as certified with anything in it but what I saw when I certified it. After a restore, that relies on my app loading its days afresh when I log in.
6. Accepting a proposal changes what it showed me, and nothing else.
7. No other driver sees my log.
8. Every version that my day has had since histories began is in its history, with the periods that it had and the time that I certified it, and nobody can alter or remove one. That doesn't cover whoever has the database's password.
9. The last version in a day's history is the day as it stands.
10. There's always an admin who isn't disabled.
11. A proposal is applied whole or not at all, even in a race or a crash.
12. Accepting a proposal changes nothing between its parts, reopens only the days that they touch, and makes stale only the proposals that they overlap.
13. Amending a proposal never changes my log, or whether a day is certified.
14. An amendment that's refused changes nothing, and one that's made leaves me one proposal to answer in place of the old one, even in a race or a crash.
15. An invitation never replaces another unless the admin asks it to.
16. Once an admin is disabled, no code that they made lets anyone in, even in a race. Only a code from before the service kept who made it may run out its week.
17. Every ended day from a working driver's first is either recorded or listed as missing, and never both.
18. No proposal's number is given out twice, even after a restore by README.md's steps.

## Other rules
- The driver sends a whole day at a time, and may correct it later. A day that was never sent is listed only by `GET /missing`, and can't be edited or certified.
- An unrecorded day is missing if it's after the driver's earliest recorded day and has ended at their home terminal, even if it's now too old to record. A disabled driver owes none after their last recorded day, and owes those again once they're enabled.
- A date that a zone skipped, as Samoa did 2011-12-30, isn't a day, so no missing run begins or ends with it. Leaving one out can make a page short.
- A new day is refused with 409 `too_old` if its date is more than 730 days, or `DAYS_BACK`, before today's date at the home terminal. The refusal names the earliest date allowed. The year 0 isn't a valid date, so it gets 400. A day that's already recorded can be corrected, edited and certified at any age.
- A day can be recorded once it has begun at the home terminal, and certified once it has ended there. Pending proposals don't hold up certifying.
- A day that was never certified stays `uncertified` when it's edited. `reopened` is for one that was.
- Neighboring periods with the same status are joined into one.
- A span includes its start and not its end. So an edit that ends at midnight doesn't touch the next day, and proposals that only meet don't overlap.
- A proposal that's made after an acceptance is made against the edited log, so it may cover the same time and be accepted too.
- Proposals are numbered across the fleet, so the gaps between a driver's own show how many the others get. The numbers jump ahead at a restore.
- A proposal has 1 to 20 changes, in any order. Their spans may meet, but an overlap is 400 `overlapping_changes`. A `span` and a `status` in place of `changes` are one change, and both forms or neither is 400. So is an `only` that's the change's own status.
- A proposal's parts are fixed when it's made, and together they are its changed span. A change without `only` gives one part, from the first moment that it changes to the last, even if staff asked for more. A change with `only` gives one for each unbroken stretch of that status in its span, even across midnight. A change that changes nothing gives none.
- Parts that meet and share a status are joined. A proposal that then has none is 409 `no_change`, and one with more than 100 is 409 `too_many_parts`.
- A proposal's `span`, `first_day` and `last_day` run from its first part to its last, and it has a `status` only if it has one part. `replaces` has just what the parts held, and a period that runs on from one part into the next is shown as one. A proposal from before there were parts has one.
- A proposal's changes can run for at most 31 times 24 hours, from the earliest start to the latest end, so 31 calendar days are too long if the clocks go back in them. Every day under a change has to be recorded, even if that change gives no part, but a day between changes needn't be.
- A proposal's reason has 1 to 500 characters. A driver can have 200 pending, however many parts each has. Staff can amend one but can't withdraw it, so the driver rejects it.
- Any of the staff can amend a pending proposal. That makes a new one for the same driver, with its own `id`, author and time, worked out against the log as it is then. It's refused as a new proposal would be, except that it's never `too_many`. So an amendment that would change nothing in the log is 409 `no_change`, but one that only changes the reason works.
- The proposal that was amended becomes `superseded`, and names the new one in `superseded_by`. It stays in the lists and shows what it did, as a settled one does. Accepting, rejecting or amending it is 409 `not_pending`, so of two amendments that are sent at once, one is refused. To amend again, use the new `id`.
- An amendment's body is checked first (400), then that the proposal exists (404) and is pending (409), and then its changes against the log.
- Two proposals overlap only if a part of one overlaps a part of the other. Accepting one makes the whole of the other stale.
- A driver's own correction reopens the day, and makes a pending proposal stale if it changes a moment in one of that proposal's parts.
- A stale proposal's `stale_because` has the `proposal_id` of the one that was accepted, or the `date` and new `version` of the day that was corrected. It never changes, and a proposal that went stale before causes were kept has none.
- A rejection may have a `note`, which is checked as a reason is, and can't be changed or added later. A body that's sent has to be JSON with no other field, so a misspelled note is refused and not lost.
- Recording a day makes its first version, a correction adds one, and an acceptance adds one to every day that a part touches, however many parts fall in it, and even if that day's periods stay the same. Certifying adds none, and nor does a request that's refused, retried or changes nothing. An edit that's later undone stays `accepted`.
- A day that was stored before histories began starts its history with the version that it held then, and keeps any `certified_at`. That entry's `source` is `earlier`, and it has no `made_at`.
- Staff who ask for a history without a `driver_id` get 400. An unrecorded day's history is 404, and so is a driver's request for anyone else's.
- A request's body can have 64 KiB, which is about 800 periods, or 700 with times written as the server writes them.
- A recorded day keeps its start and end if its zone's rules later change. A new day beside it has to meet it, so that one may be longer or shorter than the calendar's, and a refusal names the times to use. If an older build left two days out of step, none of a proposal's changes can cover the time that they share or leave out, or cross it.
- Nobody is both a driver and staff.
- An invitation's time zone is `UTC`, or a known name that has a slash and doesn't begin `Etc/`. Any other is 400. A driver who was stored with another, such as `EST`, keeps it.
- A driver's time zone is fixed once they've joined, since a change would move the midnights of days that they've certified.
- There's no password reset, because the service sends no mail, and a reset by the office would let the office certify as that driver.
- The admin hands over an invitation's code, which works once, within a week. Whoever holds it can use it, so a driver who finds theirs used should have that account disabled.
- Disabling an admin cancels each unused code that they made, which then gets 403 `bad_code`, even once they're enabled. The invitee's account stays, to be invited `again`. Other admins' codes, and people who have joined, are untouched.
- Inviting a name that's already invited is 409 `already_invited`, even as a retry, in other capitals, or after its code has ended. With `"again": true` it keeps the `id` and replaces the code and any time zone, and a name that nobody has is 404. Either way, a name that has joined, is disabled or is in the other role is 409 `taken`.
- To disable or enable another admin, an admin sends their own password. A missing or wrong one is 403, and guessing is slowed as at login. After ten wrong ones, a try within 30 s of the last may get 429. Disabling or enabling a driver or staff needs no password.
- Nobody can disable themselves (403), and if two admins disable each other at once, only one succeeds. Disabling ends that person's sessions, and starting the service with a disabled admin's `ADMIN_NAME` doesn't let them back.
- Nothing is deleted. A disabled driver's log stays, and so do a disabled person's proposals, which can still be accepted.
- A session lasts 30 days, and a new password ends all of that person's others. A person can have 20, and another login ends the one that was least recently used.
