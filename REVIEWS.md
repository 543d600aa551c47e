# Reviews

## 2027-01-07, of commit 4dc6e29
**I found no bug.**

### What I tried
All of it was over HTTP, against the built server on Postgres. No request got a 5xx.
- **A model of my own,** written from SPEC.md and NOTES.md. It agreed with the server on 40 runs of 350 random steps, which record, correct, certify, propose, amend, accept and reject. It compared days, histories, parts, before-and-after views and stale causes, on dates when the clocks change, a midnight is skipped or repeated, or a whole day is skipped.
- **Midnights** in 598 zones, around each clock change of 2025 and 2026, against tz 2025b. They differ only from late 2026, in parts of Canada, Cuba and Morocco. The server's rules are newer (2026f), and I had no copy of those to compare.
- **Two copies at once:** 120 races of two acceptances, an amendment, a correction, a certification and a new proposal; one key sent 16 times; 260 proposals against the limit of 200; and 48 drivers working together.
- **Crashes:** I killed a copy 14 times, during or just after an acceptance over 20 days of 800 periods. Each was whole or absent, and a retry under its key applied it once.
- **Strangers and odd input:** another driver, staff and nobody on a driver's proposals and history, and on the admin's routes; reused keys and codes; NULs, blank and 500-character reasons, misspelled fields, fractions of a microsecond, the years 0 and 9999, and bad cursors.
- **A large fleet,** of 843 drivers, 1.2 million days and 130,000 proposals. No list or edit that I timed took over 0.05 s.

### For the owner to decide
These aren't bugs, since README.md or NOTES.md allows them, or in the case of 4, it takes the database's password. I saw each one, and each could hurt someone. The worst is first.
1. **An admin who has been disabled can come back by a code that they made.** `vi` invited a staff name, kept the code, and was disabled. The code still joined, and that account could read the drivers' logs. Should disabling an admin cancel their codes?
2. **An admin can certify as a driver who hasn't joined yet.** `vi` invited again a driver whom another admin had invited, joined by the new code, and recorded and certified a day under that driver's name. The driver's own code got 403 `bad_code`, and the name can't be invited again (409 `taken`). SPEC.md says that only the driver certifies. Is handing over the code in person enough?
3. **A forgotten password, or a wrong or new home terminal, costs a driver their account.** Once they've joined, inviting them again is 409 `taken`, and no route resets a password or changes a zone. They need a new name, which splits their log. After a forgotten password, nobody can certify the old name's open days. Should there be a way to recover or move an account?
4. **Whoever has the server's `DATABASE_URL` can erase history.** The database refused my `delete`, `update` and `truncate` of old versions. But the server's database user owns the tables, so it could turn the rules off and then delete them. Rule 8 says that nobody can. Should the server run as a user that doesn't own them?
5. **Staff can't take back a proposal that's wholly wrong,** such as one made to the wrong driver. Amending it to what the log already shows is 409 `no_change`, so the driver can still accept it. A disabled driver's proposals stay in the pending list, and staff can add more. Should staff be able to withdraw one?
6. **A day can be reopened though none of its periods changed.** With a driving day on either side of a day off, I proposed `off_duty` from 23:00 on the first to 01:00 on the third. Accepting reopened all three, since the part runs from the first changed moment to the last. Is that the "changed span" that SPEC.md means?
7. **Accepted edits can make a day too large to correct.** After 20 proposals, one day had 800 periods. Sending it back as the server wrote it got 413, though it could still be certified. No real log is likely to have so many.
