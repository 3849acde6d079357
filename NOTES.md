# Notes

## What must always hold
1. A catch per trap-night is the count divided by the nights since that trap's previous check.
2. Those nights are never zero or negative.
3. No trap has two checks on one date.
4. A site is flagged exactly when the number of its traps over threshold reaches its trigger level.
5. A check and the flag that it changes are saved together, or neither is.
6. A technician sees, and records checks and treatments at, only the sites that they're assigned to.
7. An account has at most one token that works. One that has been replaced does nothing more, even in a request that was still arriving. A transaction that had already begun may finish.
8. Recording a check that doesn't list a species never clears that species' alarm.
9. Withdrawing a check leaves every catch and flag as if it had never been entered, and all of that is saved together or not at all.
10. No list answers while ignoring a query key.
11. A site needs treatment exactly when the number of its traps with an untreated alarm reaches its trigger level. That is saved together with whatever changes it, even when requests arrive at once.
12. Recording or withdrawing a treatment never changes a check, a catch, `traps_over` or a flag.
13. Withdrawing a treatment leaves everything as if it had never been entered.
14. A correction of a trap is saved whole or not at all, and changes no other trap.
15. No request gives two of a site's traps in use the same label, even when they arrive at once.
16. Whatever an older build stored can still be read and used. Its dates and names stay as they are, even if they'd now be refused or would clash.
17. Changes at one site are made in turn. No allowed request fails, or has to be run again, because other crews are working or a threshold is changing.

## Other rules
- A site has one flag. A trap is over threshold when any species is, and counts once, so two traps that are over for different species count as two.
- A flag doesn't expire, or clear once the site is treated. A trap's latest count of a species stands until a later check lists that species, or a manager withdraws its check or retires the trap.
- A species that a check leaves out wasn't counted. For each species, a trap is judged by its latest check, by date, that lists it, even with a count of 0. That count is divided by that check's own nights, which run from the trap's previous check, whatever that one listed.
- A trap's first check counts its nights from the date that the trap was set, which is given when it's added. If a manager corrects that date, the check's nights and catches, the trap's alarms and the site's flags all follow at once, as if the date had been right from the start.
- Correcting a trap's date to that of its first check, or later, gets 409 with `not_yet_set`, and changes nothing.
- A correction gets 403 for a technician, then 404 unless the trap is of that site, 409 with `trap_retired`, 400 for a bad or unknown field, 409 with `label_taken`, and last 409 with `not_yet_set`.
- A trap's own label is no obstacle to its correction, and its old label is free again at once. But where an older build stored two labels that now clash, sending either trap its own label gets 409 with `label_taken`, until one is relabelled or retired. Correcting just the date works.
- A check may be entered late, except at a retired trap. It takes its place by date, and the check after it then counts its nights from it.
- A catch that equals the threshold isn't over it. The exact catch is compared, and not the rounded one that's shown.
- A check may count nothing at all. A search by species finds the checks that list it, even with a count of 0.
- A species has one threshold for all sites. Changing it updates every flag at once, and `is_over_threshold` on an old check is by today's threshold.
- A new threshold takes about 0.1 s for each 1,000 traps whose latest catch crosses it, however they're spread over sites. On four cores shared with the database, that was 1 s for 10,000 traps, 2 s for 20,000, and 8 to 14 s for 100,000, with or without crews at work. With ten species counted at each trap it took about half as long again, and with 100, five times as long. One that none of 100,000 traps crosses takes about 1 s.
- Changes at any site wait for a new threshold, and are then made. So the longest wait is the threshold's own time: at most 13.4 s was measured, with 100,000 traps and 30 crews. A second threshold that's sent straight after can add its own. Reading goes on meanwhile.
- Each copy of the server makes ten changes at once, and the rest wait in line, so any change may have to wait for a threshold. A threshold is given up on after 10 minutes, another change after 11, and a read after 30 s.
- A withdrawn check is deleted. Its date is free again, other checks keep their ids, and its own is never used again. A retry of the request that recorded it, under the same `idempotency-key`, gets 409 with `already_done`.
- Withdrawing gets 403 for a technician, then 404 unless the check is of that trap and site, and then 409 with `trap_retired` if the trap is retired.
- A trap in use has an alarm for each species that it's over threshold for, with the date of the check that it rests on. It's treated when some treatment of that site lists its species, and has a `protected_until` on or after that date. Today's date plays no part.
- A trap with several untreated alarms counts once. Traps that are untreated for different species add up, so a site can need treatment though no one pest reaches its trigger level.
- A treatment may be entered late, or at a site that isn't flagged, and a site may have several on one date.
- A withdrawn treatment is deleted, and a retry of the request that recorded it gets 409, as for a check. Withdrawing one gets 403 for a technician, and then 404 unless it's of that site.
- A site with years of treatments takes checks about as fast as one with none.
- Replacing a lure is recorded, and doesn't affect the nights.
- A check, a treatment or a trap can't be given a future date, or one before 2000-01-01. Either gets 400, naming its field. Sites have no time zones, so a date is accepted once it has begun at UTC+14.
- A retired trap keeps its checks, takes no new ones, and can't be brought back. A trap that's hung again, as in a new season, is added as a new one.
- Species' names are unique, and so are the labels of a site's traps in use, ignoring case, invisible characters (Unicode's default-ignorable ones) and spaces at either end, and then counting each run of spaces, of any kind, as one. Sites and accounts may share a name. Each is shown as it was sent.
- The name of an account, a species, a site, a trap or a product gets 400 if it has only spaces and invisible characters, or has a control character. Unicode's line and paragraph separators count as those.
- A list refuses a key that it doesn't take even if its value is empty, and names the first such key. If it takes them all, it refuses and names a filter whose value is empty or missing. An empty `after` means the first page.
- A search includes both of its dates, and is refused if `to` is before `from`. Its dates may be before 2000, but one in year 0 gets 400, naming its key.
- Managers are trusted. Each sees every site, and may get a token for any account but the admin's. An account can't be closed or demoted, so access is ended by replacing its token.
- Ids are numbered in order across all sites, so the gaps in those that a technician sees tell them how many rows there are elsewhere.
- A body that's too large gets 413, or 404 if an id in its path can't be read.
- A site that a technician isn't assigned to gets 404, and a search of it finds nothing.
- A name has up to 100 characters. A count or a threshold is 0 to 1,000,000, and a threshold has up to three decimal places. A check counts up to 100 species. A treatment lists 1 to 100, none twice, and protects for 0 to 365 days. A site has up to 2,000 traps, including retired ones, and its trigger level is 1 to 2,000, even if it has fewer traps than that.
