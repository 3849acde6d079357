# Notes

## What must always hold
1. A catch per trap-night is the count divided by the nights since that trap's previous check.
2. Those nights are never zero or negative.
3. No trap has two checks on one date.
4. A site is flagged exactly when the number of its traps over threshold reaches its trigger level.
5. A check and the flag that it changes are saved together, or neither is.
6. A technician sees, and records checks and treatments at, only the sites that they're assigned to.
7. An account has at most one token that works. One that has been replaced does nothing more, even in a request that was still arriving. A transaction that had already begun may finish.
8. Recording a check that doesn't list a species never clears that species' alarm.
9. Withdrawing a check or a treatment leaves everything as if it had never been entered, apart from a gap in the ids. All of that is saved together or not at all.
10. No list answers while ignoring a query key.
11. A site needs treatment exactly when the number of its traps with an untreated alarm reaches its trigger level. That is saved together with whatever changes it, even when requests arrive at once.
12. Recording or withdrawing a treatment never changes a check, a catch, `traps_over` or a flag.
13. A correction of a trap is saved whole or not at all, and changes no other trap.
14. No request gives two of a site's traps in use the same label, even when they arrive at once.
15. Whatever an older build stored can still be read and used. Its dates and names stay as they are, even if they'd now be refused or would clash.
16. Changes at one site are made in turn. No allowed request fails, or has to be run again, because other crews are working or a threshold is changing.

## Other rules
These are in neither SPEC.md nor README.md.

### Checks, treatments and flags
- A species that a check leaves out wasn't counted. For each species, a trap is judged by its latest check, by date, that lists it, and by that check's own nights.
- The exact catch is compared with the threshold, and not the rounded one that's shown.
- A trap with several alarms counts once, and traps add up across species. So a site can be flagged, or need treatment, though no one pest reaches its trigger level.
- A new threshold applies at once to every trap and flag, and `is_over_threshold` on an old check is by today's threshold.
- A check may be entered late. It takes its place by date, and the check after it then counts its nights from it.
- A treatment may be entered late, or at a site that isn't flagged, and a site may have several on one date.
- A withdrawn check or treatment is deleted, and its id is never used again. Others keep their ids, and a check's date is free again. A retry of the request that recorded it, under the same `idempotency-key`, gets 409 with `already_done`.
- A retired trap keeps its checks, and can't be brought back. A trap that's hung again, as in a new season, is added as a new one.

### What's accepted
- The name of an account, a species, a site, a trap or a product has up to 100 characters, and is shown as it was sent. It gets 400 if it has only spaces and invisible characters (Unicode's default-ignorable ones), or has a control character or a line or paragraph separator. Sites and accounts may share a name. Species may not, nor may a site's traps in use, compared as README.md says and ignoring spaces at either end. A trap may be sent its own label, and its old one is free again at once. But where an older build stored two labels that now clash, sending either trap its own gets 409 with `label_taken`, until one is relabelled or retired. Correcting just the date works.
- A date stops being in the future once it has begun at UTC+14. One that's in the future, or before 2000, gets 400, naming its field.
- A count or a threshold is 0 to 1,000,000, and a threshold has up to three decimal places. A check counts up to 100 species, and a treatment lists 1 to 100, with none twice in either. A treatment protects for 0 to 365 days. A trigger level is 1 to 2,000, even if the site has fewer traps than that.

### Which refusal comes first
- A site that a technician isn't assigned to gets 404, and a search of it finds nothing.
- A correction or a withdrawal gets 403 for a technician, then 404 unless what it names is of that site and trap, and then 409 with `trap_retired` if its trap is retired. A correction then gets 400 for a bad or unknown field, 409 with `label_taken`, and last 409 with `not_yet_set` for a date that isn't before the trap's first check.
- A body that's too large gets 413, or 404 if an id in its path can't be read.

### Lists and searches
- A list names the first key that it doesn't take, even if its value is empty, and only then a filter with no value. An empty `after` means the first page.
- A search by species finds the checks that list it, even with a count of 0.
- A search includes both of its dates, and is refused if `to` is before `from`. Its dates may be before 2000, but one in year 0 gets 400, naming its key.

### Waiting
- Each copy of the server makes ten changes at once, and the rest wait in line. So any change may have to wait for a new threshold, and for a second that's sent straight after. Reading goes on meanwhile. A threshold is given up on after 10 minutes, another change after 11, and a read after 30 s. A threshold takes about 0.1 s for each 1,000 traps whose latest catch crosses it, however they're spread over sites, and with or without crews at work. These times were measured on four cores shared with the database:

  | Traps that cross it | Time |
  |-|-|
  | None of 100,000 | 1 s |
  | 10,000 | 1 s |
  | 20,000 | 2 s |
  | 100,000 | 8 to 14 s. Among 30 crews, the longest wait was 13.4 s |
  | With 10 species counted at each | About half as long again |
  | With 100 species counted at each | About five times as long |
