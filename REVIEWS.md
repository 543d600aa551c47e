# Reviews

## 2027-01-07, of commit 4dc6e29
**I found no bug.**

### What I tried
All of it was over HTTP, against the built server on Postgres. No request got a 5xx.
- **A model of my own,** written from SPEC.md and NOTES.md. It agreed with the server on 40 runs of 350 random steps, which record, correct, certify, propose, amend, accept and reject. It compared days, histories, parts, before-and-after views and stale causes, on dates when the clocks change, a midnight is skipped or repeated, or a whole day is skipped.
- **Midnights** in 598 zones, around each clock change of 2025 and 2026, against tz 2025b. They differ only from late 2026, in parts of Canada, Cuba and Morocco. The server's rules are newer (2026f), and I had no copy of those to compare.
- **Two copies at once:** 120 races of two acceptances, an amendment, a correction, a certification and a new proposal; one key sent 16 times; 260 proposals against the limit of 200; and 48 drivers working together.
- **Crashes:** I killed a copy 14 times, during or just after an acceptance over 20 days of 800 periods. Each was whole or absent, and a retry under its key applied it once.
- **Strangers and odd input:** another driver, staff and nobody on a driver's proposals and history, and on the admin's routes; reused keys and codes; NULs, blank and 500-character reasons, misspelled fields, fractions of a microsecond, the years 0 and 9999, and bad cursors.
- **A large fleet,** of 843 drivers, 1.2 million days and 130,000 proposals. No list or edit that I timed took over 0.05 s.

### For the owner to decide
These aren't bugs, since README.md or NOTES.md allows them, or in the case of 4, it takes the database's password. I saw each one, and each could hurt someone. The worst is first.
1. **An admin who has been disabled can come back by a code that they made.** `vi` invited a staff name, kept the code, and was disabled. The code still joined, and that account could read the drivers' logs. Should disabling an admin cancel their codes?
2. **An admin can certify as a driver who hasn't joined yet.** `vi` invited again a driver whom another admin had invited, joined by the new code, and recorded and certified a day under that driver's name. The driver's own code got 403 `bad_code`, and the name can't be invited again (409 `taken`). SPEC.md says that only the driver certifies. Is handing over the code in person enough?
3. **A forgotten password, or a wrong or new home terminal, costs a driver their account.** Once they've joined, inviting them again is 409 `taken`, and no route resets a password or changes a zone. They need a new name, which splits their log. After a forgotten password, nobody can certify the old name's open days. Should there be a way to recover or move an account?
4. **Whoever has the server's `DATABASE_URL` can erase history.** The database refused my `delete`, `update` and `truncate` of old versions. But the server's database user owns the tables, so it could turn the rules off and then delete them. Rule 8 says that nobody can. Should the server run as a user that doesn't own them?
5. **Staff can't take back a proposal that's wholly wrong,** such as one made to the wrong driver. Amending it to what the log already shows is 409 `no_change`, so the driver can still accept it. A disabled driver's proposals stay in the pending list, and staff can add more. Should staff be able to withdraw one?
6. **A day can be reopened though none of its periods changed.** With a driving day on either side of a day off, I proposed `off_duty` from 23:00 on the first to 01:00 on the third. Accepting reopened all three, since the part runs from the first changed moment to the last. Is that the "changed span" that SPEC.md means?
7. **Accepted edits can make a day too large to correct.** After 20 proposals, one day had 800 periods. Sending it back as the server wrote it got 413, though it could still be certified. No real log is likely to have so many.

## 2027-01-07, of commit b4a9450
**I found no bug.** This review looked where the one above didn't, and that one's seven questions are still open.

### What I tried
All of it was over HTTP, against built servers on Postgres. The only 5xx replies came when I cut off the database, froze a copy, or left an old build running.
- **Upgrades** from four older builds (159d2d2, 3e8d31f, 70f64f8 and 8787bcd), both directly and through each in turn, with 250 random steps on each. Days, proposals, sessions, codes and retry keys all survived. Old copies that were left running gave 500s as README.md says, and spoiled nothing. An upgrade of 500,000 proposals that I killed partway took 17 s when two copies began it again.
- **Midnights,** on 45,000 days at the clock changes since 1927, in all 447 distinct zones. All agree with Python's `zoneinfo` when it's given the server's own rules. So the differences in Canada, Cuba and Morocco that the last review saw come from those rules, and not from the code. I had no independent copy of the rules either.
- **A failing database:** I cut 761 connections during 1,350 writes, and 191 of those lost the reply to a commit. Retried under its key, each write applied once. I also froze a copy 15 times around an acceptance, while another accepted an overlapping proposal. Only one ever applied, within 3 s.
- **A backup and a restore,** which kept the days, histories and proposals, and the rule against deleting a version. See 2 below.
- **Accounts:** names that differ in case or in how an accent is written, odd zone names, 60 races of joining with a new invitation, 40 of inviting one name in two roles, an `ADMIN_NAME` that's taken, the 21st session, expired sessions and codes, a new password, and guesses at a driver's password.
- **Bursts:** 300 drivers at once, one tablet sending 120 days at once, 36 of the largest pages at once, and a history of 151 versions that grew to 6,000 periods.
- **The rest:** empty and repeated filters, another list's cursor, paging while proposals are amended, 16 ways to write a time, repeated JSON fields, the edges of `DAYS_BACK`, and README.md's tour on a release build.

### For the owner to decide
I saw each of these, and each could hurt someone, but an owner could fairly have wanted it or left it to whoever runs the service. The worst is first.
1. **A day that a driver never sends doesn't show up as owed.** A driver recorded and certified December 1 and 3, and skipped the 2nd. Staff's lists of their `uncertified` and `reopened` days were both empty, and a proposal for the 2nd was 409 `not_recorded`. NOTES.md allows that, but SPEC.md says that every day has to be certified, and staff can only find the hole by comparing dates. Should missing days be listed?
2. **After a restore, a driver can accept a proposal that they never saw.** `ann` opened proposal 5, `on_duty` for 05:00-06:00. I restored an earlier backup, and the next proposal, `driving` for 17:00-23:00, was also numbered 5. Accepting 5 applied that one, which is the harm that rule 6 is about. Staff who had been disabled since the backup could also log in again. Marking the database as a copy, as the server's log advises, ended the sessions but prevented neither. README.md says nothing of restoring. Should it give the steps, including moving the numbers on?
3. **`bad_code` doesn't mean that someone stole the code.** README.md says to disable the account of a driver who finds their code used, and that name can't then be invited again. But `/join` gave the same 403 `bad_code` in three harmless cases: the driver's own retry of a join that had worked, even with its `Idempotency-Key`; an expired code; and a replaced one. Should the advice be to try logging in, and to check `has_joined`, first?
4. **Two new drivers with one name become one account, without warning.** I invited `John Smith` in Chicago, and then `john smith` in Denver. Both got 201, with the same `id`, and only the second could join. By the advice in 3, the office would then disable the second man's account. Should inviting again have to be asked for?
5. **A zone name that looks right can put midnight in the wrong place for good.** `EST` and `MST` are taken, but have no daylight saving time, so on July 1 an `EST` driver's day began at 01:00 in New York. `Etc/GMT-6` is taken too, and is 12 hours from Chicago's winter time. With the first two, nothing shows until spring, and a zone is fixed once the driver joins. Should such names be refused?
6. **Accepting ignores its body.** With `{"note": "under protest"}` it was 200, and the note was lost, though a rejection refuses any field that it wouldn't keep. Should accepting do the same?
