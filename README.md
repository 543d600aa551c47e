# Driver Log Certification Portal

A trucking fleet's drivers keep a daily log of their duty status, and have to certify each day as true. Office staff check those logs against fuel receipts and gate times, and sometimes find a mistake. This service keeps the logs, and lets the office put a mistake right only with the driver's consent.

Staff propose an edit. The driver sees each day as it is and as it would be, and accepts or rejects the whole proposal. Accepting reopens exactly the days that the edit touches, so the driver certifies those again. It also makes any proposal that overlaps it stale, so that both can't apply. Every version of a day is kept, and staff can list the days that are certified, reopened or missing.

It's an HTTP service with a JSON API and no pages of its own, and it keeps its data in Postgres. This file has [an example](#trying-it), [the routes](#routes), [what's proved and tested](#whats-proved-and-whats-only-tested), and then [the operator's steps](#running-it-in-production). NOTES.md has the finer rules.

## Trying it
You need Stet, Postgres 14 or later, Python 3, and curl 7.82 or later. Start the server from this folder. Unless you've set `DATABASE_URL`, that also starts a Postgres for development, and says which folder has its data. `DAYS_BACK` lets in the example's date, however long ago that is.

```sh
ADMIN_NAME=admin ADMIN_PASSWORD='a long secret' DAYS_BACK=36500 stet run
```

Once it's listening, run this in another terminal. The admin is one of the staff too, and plays the office here. The example needs an empty database, so to try it again, stop the server and remove that folder.

```sh
api=http://127.0.0.1:8080
field() { python3 -c "import json, sys; print(json.load(sys.stdin)['$1'])"; }
call() { token=$1 route=$2; shift 2; curl -s -H "Authorization: Bearer $token" "$api$route" "$@"; echo; }
log_in() { curl -s $api/login --json "{\"name\": \"$1\", \"password\": \"$2\"}" | field token; }

# The office invites a driver, who chooses her own password.
office=$(log_in admin "a long secret")
code=$(call $office /drivers --json '{"name": "ann", "time_zone": "America/Chicago"}' | field code)
curl -s $api/join --json "{\"code\": \"$code\", \"password\": \"only ann knows\"}"
ann=$(log_in ann "only ann knows")
ann_id=$(call $ann /me | field id)

# She records a day, and certifies it.
call $ann /days/2026-12-01 -X PUT --json '{"periods": [
  {"start": "2026-12-01T00:00:00-06:00", "end": "2026-12-01T08:00:00-06:00", "status": "off_duty"},
  {"start": "2026-12-01T08:00:00-06:00", "end": "2026-12-01T17:00:00-06:00", "status": "on_duty"},
  {"start": "2026-12-01T17:00:00-06:00", "end": "2026-12-02T00:00:00-06:00", "status": "off_duty"}]}'
call $ann /days/2026-12-01/certify --json '{"version": 1}'

# The office proposes to move the start of her on-duty period from 08:00 to 07:30.
call $office /proposals --json '{"driver_id": "'$ann_id'",
  "span": {"start": "2026-12-01T07:30:00-06:00", "end": "2026-12-01T08:00:00-06:00"},
  "status": "on_duty", "reason": "The gate log has you in at 07:30."}'

# She looks at the day before and after, and accepts. That reopens it, so she certifies it again.
call $ann /proposals/1
call $ann /proposals/1/accept -X POST
call $office '/days?state=reopened'
call $ann /days/2026-12-01/certify --json '{"version": 2}'
```

The last reply shows December 1 `certified` at version 2, with her time on duty starting at 07:30. Replies give times in UTC, so that's 13:30.

To see a rejection and an amendment, go on in the same terminal.

```sh
# One proposal can have several changes. This one adds a break, and relabels just the time on duty
# after 16:00. She has to take both or neither, so she rejects it and says which is wrong.
call $office /proposals --json '{"driver_id": "'$ann_id'", "changes": [
  {"span": {"start": "2026-12-01T13:00:00-06:00", "end": "2026-12-01T13:30:00-06:00"}, "status": "off_duty"},
  {"span": {"start": "2026-12-01T16:00:00-06:00", "end": "2026-12-01T20:00:00-06:00"},
    "status": "yard_move", "only": "on_duty"}],
  "reason": "You signed out for lunch, and were in the yard from 16:00."}'
call $ann /proposals/2/reject --json '{"note": "My break was at noon."}'

# The office mistypes a time, and amends it. The reply is proposal 4, which supersedes 3.
call $office /proposals --json '{"driver_id": "'$ann_id'",
  "span": {"start": "2026-12-01T12:00:00-06:00", "end": "2026-12-01T21:30:00-06:00"},
  "status": "off_duty", "reason": "Your break was at noon."}'
call $office /proposals/3/amend --json '{
  "span": {"start": "2026-12-01T12:00:00-06:00", "end": "2026-12-01T12:30:00-06:00"},
  "status": "off_duty", "reason": "Your break was from noon to 12:30."}'
call $ann /proposals/4/accept -X POST
```

## Routes
| Route | Who | What it does |
|-|-|-|
| `PUT /days/:date` | The driver | Records a day's `periods`. To correct one, also send its `version` |
| `GET /days/:date` | The driver | Shows one day |
| `GET /days/:date/history` | Driver, staff | Lists every version of a day, oldest first. Staff give a `driver_id` |
| `POST /days/:date/certify` | The driver | Certifies that `version` of the day |
| `GET /days` | Driver, staff | Lists days, by `driver_id`, `state`, `from` and `to` |
| `GET /missing` | Driver, staff | Lists the days that are owed and were never sent, by `driver_id` |
| `POST /proposals` | Staff | Proposes 1 to 20 `changes` to a `driver_id`'s log, with a `reason`. A single change's `span` and `status` can be sent in place of the list |
| `POST /proposals/:id/amend` | Staff | Replaces a pending proposal, and returns the amended one, which has a new `id`. The body is as for proposing, without `driver_id` |
| `GET /proposals` | Driver, staff | Lists proposals, by `driver_id` and `state` |
| `GET /proposals/:id` | Driver, staff | Shows what it `replaces`, and while it's pending, its `days` `before` and `after` |
| `POST /proposals/:id/accept`, `/reject` | The driver | Answers the whole of it. A rejection may have a `note`. Accepting ignores its body, so a `note` that's sent with it isn't kept |
| `GET /drivers` | Staff | Lists the drivers |
| `POST /drivers`, `POST /staff` | Admin | Invites a `name`, with a driver's `time_zone`, and returns a `code` to hand over. To replace an invitation, add `"again": true` |
| `GET /accounts`, `POST /accounts/:id/disable`, `/enable` | Admin | Lists everyone, and shuts out or lets back anyone else. For another admin, send your own `password` |
| `POST /join`, `POST /login` | Anyone | Sets a `password` by a `code`, and gives a bearer `token` for a `name` and `password` |
| `GET /me`, `POST /logout`, `POST /password` | Anyone signed in | Says who the caller is, signs out, and changes `old_password` to `password` |
| `GET /healthz` | Anyone | Says whether the server is taking requests. It doesn't ask the database |

- A duty status is `off_duty`, `sleeper_berth`, `driving`, `on_duty`, `yard_move` or `personal_conveyance`. A day is `uncertified`, `certified` or `reopened`. A proposal is `pending`, `accepted`, `rejected`, `stale` or `superseded`.
- A version has its `version`, `periods`, `made_at`, any `certified_at`, and a `source`: `recorded`, `corrected`, `accepted` with its `proposal_id`, or `earlier` if it was stored before histories began.
- `GET /missing` gives each unbroken run of unrecorded days that have ended, as `driver_id`, `first_day` and `last_day`, in order of driver and then date. It counts from a driver's earliest recorded day, so **a driver who has recorded nothing has none,** and you have to check for yourself that a new driver has begun. A disabled driver owes none after their last recorded day.
- A change has a `span` and a `status`. With `only`, it relabels just the time in that span that now has that other status.
- A proposal shows its `parts`, each a `span` and a `status`, in time order. It has a `status` of its own only if it has one part. A rejected one shows any `note`, and a stale one `stale_because`: the `proposal_id` that was accepted, or the `date` and `version` of a correction.
- Amending a proposal leaves the old `id` `superseded`, with the new one in `superseded_by`. A driver who answers the old one gets 409 `not_pending`, so their app should then open the new one.
- To move a period's start earlier, propose its status for the time in between. To move it later, propose the status of the period before it.
- A `time_zone` is a city's name, such as `America/Chicago`, or `UTC`. Names such as `EST` and `Etc/GMT-6` are refused.
- Times are sent in RFC 3339 with any offset, and come back in UTC. Dates are the home terminal's.
- A driver's lists have only their own rows. A list has up to 100 `items`, and its `next` is the `after` of the following page.
- To retry a write to a day or a proposal safely, send the same `Idempotency-Key` header.

## What's proved, and what's only tested
The proofs cover what's worked out from the days and proposals that a request has loaded, in every call that doesn't panic. What comes before and after is only tested: who may call, reading the request and the clock, loading the right rows, and saving and showing the result.

Staff ask for *changes*, and a proposal's *parts* are the stretches of time that those relabel. `stet prove --thorough` checks the proofs, and `stet test --thorough --scripts` runs the tests.

### Proved
**Recording and certifying a day**
- A day's periods cover it, with exactly one period at each moment, and no two neighbors share a status.
- A new day is uncertified, and is version 1, `recorded`.
- The age limit refuses a new day exactly if it's more than the set number of days before today. The route that records a day adds none without that check.
- Certifying works exactly if the day has ended and the driver names its current version. That day is then certified, and nothing else changes.

**Correcting a day**
- The day then holds what the driver sent, and the other days are as they were.
- A correction that changes anything needs the current version, and makes the next, as `corrected`.
- A pending proposal goes stale exactly if some moment of one of its parts has changed. It then names that day and its new version.

**Proposing and amending**
- Changes are refused as overlapping exactly if two of them share a moment. Otherwise they're put in order, and none is lost or altered.
- Parts are found exactly if every change lies in recorded days with no break between them, and at least one would alter the log. The limits on a proposal can still refuse it.
- A change with `only` gives its status to just the time in its span that now has that other one. Any other change gives it to just the time from the first moment that it alters to the last.
- The parts are in order, don't overlap, and differ in status where they meet. `replaces` is just what they hold now, and `first_day` and `last_day` are the days of their first and last moment.
- Amending writes nothing until it has found the proposal pending and worked out new parts for the same driver. If it succeeds, it has asked the database to add one proposal, and to supersede just the named one by it. That the new parts are the ones that staff asked for is only tested.

**Answering a proposal**
- A day's view has its periods as `before`, and as `after` exactly those that accepting would now leave.
- Accepting and rejecting each work exactly if the proposal is pending.
- Accepting gives every part its status, and changes no other moment.
- Each day that a part overlaps loses any certification, and gets one new version, `accepted` with that proposal's id. The other days stay as they were.
- Another pending proposal goes stale exactly if one of its parts overlaps one of these. It then names the one that was accepted.
- Rejecting keeps the note that was given, and changes nothing but that proposal.

**Accounts**
- The check before disabling or enabling an account never picks the caller's own. It gives the extra permission that an admin's account needs only after a password check has passed.
- The check on an invitation passes exactly if the name is new and `again` isn't set, or it was invited in the same role and `again` is set. Inviting never succeeds without it. Finding out whether a name is new is only tested.

**Every action that a driver takes on a recorded day or a proposal**

These are in src/log_rules.stet, and cover any action that's added later through `update` in src/logbook.stet.
- Changing a day's periods leaves it uncertified or reopened, with a higher version.
- No version is altered or skipped. It either stands, with its periods, source, `made_at` and any `certified_at`, or is replaced by the next. Exactly the replaced ones are passed on, whole, to be saved in the history.
- A proposal is never accepted without all of its parts, and never goes stale without a cause.
- A proposal's parts never change, and once it's settled, nor do its outcome, note or cause.
- Of two overlapping proposals that are pending together, accepting one makes the other stale.
- The log never changes under a part of a proposal that stays pending.

### Checked by the compiler
- Only eight functions write to the database, apart from the library's own writes for accounts, sessions and retries. They change a log, add a day, add a proposal, supersede one, invite a driver, and keep track of who made a code as it's made, used or canceled (src/main.stet). The one that adds a day can only insert, and so can the code that keeps a replaced version.
- Only the route that certifies calls the code that certifies, and likewise for accepting and superseding. Amending writes only by adding a proposal and superseding one.
- Only one function makes a code, for drivers and staff alike.
- Types and the limits in package.stet keep a route from writing to a day or its history without its driver.

### Checked as it runs
- A driver's action is stopped unless the day that it names, or each part of the proposal, lies inside the span that was loaded, and the loaded days cover it. Given that, it's proved that nothing outside that span would have changed, even with the whole log loaded, and that no part of an accepted edit is lost.
- A day that's read from the database is checked for gaps, overlaps and neighbors that weren't joined, and a proposal's parts likewise, apart from gaps, before they're applied.
- The database refuses a proposal that's born answered, is changed once it's settled, goes stale without a cause, or is superseded without a `superseded_by`.
- It refuses to alter or delete a version, or to move a day on to its next unless a row for the last one is kept, with its `certified_at`.
- It refuses to disable or demote the last admin who isn't disabled, or to leave a disabled admin on record as the maker of a waiting code.

The database's rules stop mistakes. Someone who has the server's `DATABASE_URL` can turn them off.

### Only tested
**Requests and the database**
- Each route passes on what it was sent, and saves and shows what was worked out. A plain model checks the whole server, with two drivers at a time.
- The queries find every day and pending proposal that overlaps a span. A test tries each way that two spans can lie around a midnight, to the microsecond.
- The checks above never stop a valid request, and a write is saved whole or not at all, even in a race or a crash.
- A restore ends sessions and codes, and gives out no number again. test/restore.py runs the commands below as they're written.

**Days**
- A day begins and ends where its time zone says. The model has six zones, whose clocks go back, go forward, skip a midnight and skip a day.
- A day ends where the next one begins, even if the zone's rules changed between recording them.
- The age limit is given `DAYS_BACK`, and today's date at the home terminal.
- The replaced versions are saved, and a history lists them in order and ends with the day's own row. That includes a day from before histories.
- The right days are listed as missing. A plain model checks that on both sides of each midnight.

**Proposals**
- A proposal keeps to the limits on its changes, days, parts and note, and is taken in just one of the two forms.
- Its `span`, `status` and `days` are shown as its parts have them, and one from before parts gets its own.
- Making a proposal only adds a pending one, and answers or alters none.
- An amendment leaves the log as it was, and one proposal pending in place of the old. A refused one changes nothing. Of amendments and an acceptance that are sent at once, only one applies.

**Who may do what**
- Only the driver certifies or answers, and staff can't answer for them.
- Nothing that a driver is sent depends on another's log, apart from a new proposal's number (NOTES.md).
- The password that's checked is the caller's, and guessing is slowed. Of two admins who disable each other at once, only one succeeds.
- Disabling an admin ends just their unused codes, even in a race or a crash, and a refused invitation changes nothing. A plain model checks invitations and codes.
- An invitation takes just the right zones. A test tries every known name.
- The rest of accounts and sessions, and the limits on a request, are only tested too.

## Running it in production
Build it with `stet release`, which writes it to out/. It needs Postgres 14 or later, creates its own tables, and reads these settings. Any number of copies can share one database. The time zones' rules are built in, so build it again with a newer Stet before a terminal's rules change.

| Setting | Meaning |
|-|-|
| `DATABASE_URL` | The database |
| `ADMIN_NAME`, `ADMIN_PASSWORD` | An admin, who is added once. Start it with a new name to add another |
| `DAYS_BACK` | How many days old a new day may be, from 1 to 36,500. It's 730 if unset or empty. Raise it to bring in old logs |
| `HOST`, `PORT`, `HOSTS` | Where it listens, which is 127.0.0.1:8080 by default, and the host names that it answers to |

## Looking after accounts
- **There's no password reset.** Someone who forgets theirs is locked out for good, and has to be invited under a new name. A driver's old log stays under the old name, where staff can read it but nobody can certify it.
- **Have a driver join at once,** as you hand over the code, because whoever holds it can join as them.
- **If a code gets 403 `bad_code`,** it needn't have been stolen. That also answers the driver's own retry of a join that worked, and a code that has expired or been replaced or canceled. So check in this order:
  1. Have them try to log in with the password that they chose. If that works, all is well.
  2. Otherwise look at their `has_joined` in `GET /accounts`. If it's false, nobody has used the code, so invite them with `"again": true`. If the account is disabled, enable it first.
  3. If it's true and they can't log in, someone else may have joined as them. Disable that account, and invite them under a new name. Trust nothing that the first account recorded or certified.
- **If an invitation gets 409 `already_invited`,** that name is waiting to join. For the same person, send it with `"again": true`, which ends their old code. For a namesake, choose another name.
- **When an admin leaves,** have another disable them, which cancels the unused codes that they made. Then go through `GET /accounts`. Invite `again` whoever was waiting on one of those, and disable any account that you don't recognize, since one that has joined stays.

## Backing up and restoring
To back up, run this. The service can keep running.

```sh
pg_dump --format=custom --file=logs.dump "$DATABASE_URL"
```

To restore:
1. Stop every copy of the service.
2. Make an empty database that the service's database user owns, and set `DATABASE_URL` to it.
3. Load the backup, and mark it as a copy:
   ```sh
   pg_restore --single-transaction --no-owner --no-privileges --dbname="$DATABASE_URL" logs.dump &&
     psql --dbname="$DATABASE_URL" --command="update st_origin set is_copy = true"
   ```
4. Start this build of the service, or a newer one, where only the office can reach it. Its log says that the database "was marked as a copy". That start ends every session and every unused code, and moves the proposals' numbers on.
5. Redo what's listed below, and then let everyone in.

Mark any other kind of restore in the same way, such as one from a snapshot, before the service starts. No proposal's number is then given out again, so accepting one that was lost gets 404. The new numbers come from the database's clock, so that has to be right. They have 15 digits, which is too many for a 32-bit integer.

**A day's version numbers are used again.** If an app kept a day from before the restore, its driver could certify or correct a version that they never saw. A restore ends all sessions, so an app must load days afresh after logging in, and never resend a `version` from before.

All that happened after the backup is lost, so the office has to:
- **Disable again** everyone who has been disabled since, beginning with admins, because they can log in once more. Enable again anyone who was let back.
- Add again any admin who was added since, and invite again anyone else who was. They get a new `id`. Whoever `GET /accounts` shows as not joined needs a new code, by `"again": true`.
- Tell people that their password is the one that they had at the backup. Anyone who has changed it since should change it again.
- Make again the proposals and amendments that were lost. One that was answered or amended since the backup is pending again.
- Have drivers record, correct, answer and certify again whatever they did since. `GET /missing` and `GET /days?state=` show which days are owed.

## Upgrading
When you upgrade from a build whose proposals have no `parts`, stop its copies first. Once a newer one has started, they can't make a proposal, give 500 for much else, and won't start again. The first start gives each stored proposal its part, and serves nothing until that's done.

When you upgrade from a build that can't amend proposals, stop its copies before anyone amends one. They give 500 for a `superseded` proposal and for any list that has one, and won't start again once a newer one has.

When you upgrade from a build whose invitations have no `again`, stop its copies first. They don't keep track of who made a code, and won't start again once a newer one has. A code that they made runs out its week even if its admin is disabled, unless you replace it or disable the invitee.
