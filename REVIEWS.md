# Reviews

## 2027-01-07, second review, at f6a6e96

Two minor bugs. I found no wrong catch or flag, no lost data, and no way into another crew's site. The code is as it was at the review below, whose bug and questions still stand.

### Bug: a new threshold takes far longer than NOTES.md says, so it fails with far fewer sites

- **Input.** 1,000 sites of 100 traps, loaded by SQL. Each trap's latest check has 6 moths in 3 nights, and their threshold is 1. Two crews each send a check of another species every half second. `PATCH /species/1` with a `threshold` of 5.
- **Right answer.** 200 in about 2 s. NOTES.md says that it "takes about 2 ms for each site that it affects", and allows a 503 only if that comes to over 15 s, which would be 7,500 sites.
- **What it did.** 503 after 23 s, and checks waited up to 15 s meanwhile. A second try, with 30 crews, got 503 after 68 s. The threshold and flags stayed as they were. With nobody else writing, the opposite change took 32 s.
- **Smaller cases.** With nobody else writing, it took about 30 ms for a site of 100 traps, and 630 ms for one of 2,000. With 30 crews each sending a check every 2 s or so, 200 sites of 100 traps took 28 to 31 s, and 600 took 73 to 77 s. At 600, a check waited 18 s, where NOTES.md says up to 15 s, and a list of sites 3 s.
- **How likely.** The 503 takes a very large operator, and a change that every trap's catch crosses. The 2 ms is about right for sites of five traps.

### Bug: after an upgrade from the first release, a retry says that a withdrawn check is recorded

- **Input.** On the build at ab9aa77, record 12 moths in 4 nights, at a threshold of 0.5 and a trigger level of 1, under an `idempotency-key`. Stop it, start today's build, and withdraw the check. Then repeat the first request under its key.
- **Right answer.** 409 with `already_done`, as NOTES.md says for a withdrawn check.
- **What it did.** 201 with the deleted check, and `is_site_flagged` true, though the site isn't flagged. The check isn't saved again.
- **How likely.** Hardly at all, since a key only lasts a day. Checks that were recorded at ee75dbf or ee08cc8 got the 409.

### For the owner to decide

None of these breaks a written rule.

1. **Should a treatment answer any catch, however large, for as long as it says it protects?** A spray on 2026-06-06 is entered with 140 days, a slip for 14. A check of 5,000 moths on 2026-08-30, at 58 a night against a threshold of 1.5, then leaves `site_needs_treatment` false. The site is still flagged. Any technician at the site can enter up to 365 days, and only a manager can withdraw it.
2. **Should a treatment's date have a lower limit?** One dated 0026-06-06, a slip for 2026, gets 201. It protects nothing, and goes to the end of the list.
3. **Should `GET /healthz` fail while the database is away?** It answered 200 while the list of sites got 503, so a monitor that only watches it won't notice.
4. **Should README.md warn that restoring a backup brings back replaced tokens?** Replacing a token is the only way to end someone's access. One that was replaced after the dump got 401, and 200 again after the restore.

### What I tried

After each run of random requests, a separate model worked out the nights, catches, flags and pests from the lists. They always agreed.

- Upgrades from ab9aa77, ee75dbf and ee08cc8, singly and in turn, each after 350 random requests. From the first, also with the upgrade killed 25 times partway, and with three copies starting at once. From the first two, also with the old copy still taking writes. Technicians' tokens, assignments and retry keys carried over.
- 1,800 random writes from six clients to two copies, while 277 database connections were cut, some during a commit. Each was retried under its key. No check or treatment was lost or saved twice. Both an outage and a `pg_dump` and restore left the service working.
- 300 random searches, read in pages of 3 to 100 by a manager and a technician, against filtering the whole list. Also a cursor whose check had been withdrawn, sent to the other copy.
- Retries after a technician's token was replaced, and after they were unassigned.
- Races across two copies: adding a trap against correcting another to its label, two species of one name, and a site's name against its trigger level.
- Odd numbers in thresholds, counts and paths, such as exponents, `-0` and quoted ones, and odd changes to a site.
- A database 5 ms away, with new, nearly empty tables. One check took 0.08 s. With 20 crews at their own sites, all 800 were saved, but at only 14 a second in all, and one waited 5.8 s.

## 2027-01-07, at 3e0c096

One minor bug. I found no wrong catch or flag, no lost data, and no way into another crew's site.

### Bug: adding or correcting a trap gets 500 at a large site with long accented labels

- **Input.** At a new site, `POST /sites/:id/traps` 2,000 times, one at a time, each with a `set_on` of 2026-06-01 and a label of 96 `ᾂ` (U+1F82) and four digits, from 0000 to 1999. Then `PATCH` the first trap with a label of 100 `ᾂ`.
- **Right answer.** 201 for each trap, and 200 for the correction. The labels all differ, and NOTES.md allows 2,000 traps and 100 characters.
- **What it did.** The 1,358th request got 500, "this needs more CPU time than a request's limit of 250 ms". So did 216 later ones, and the site ended with 1,783 traps. The correction got that 500 in 1 of 5 tries, and later in 30 of 30. A check there was still recorded.
- **How likely.** Not very, and it depends on the machine's speed. With 1,999 labels of 100 characters of ordinary text, every correction passed. It took 0.04 s in English, 0.07 s in Greek, 0.09 s in Vietnamese and 0.15 s in Korean, which leaves a slower machine little room.

### For the owner to decide

None of these breaks a written rule. The examples have a threshold of 2 and a trigger level of 1.

1. **Should a slip in a correction be able to clear a flag unnoticed?** A trap set on 2026-06-01 has 12 moths on 2026-06-05, so its site is flagged. Correcting the date to 2025-06-01 gets 200, and unflags the site. The reply shows the trap's `is_over_threshold`, but not the site's flags as a check's reply does, and no route shows the old date. Sending the right date restores the flag.
2. **Is 409 right for a date on or after the trap's first check?** This is the open question in NOTES.md. The program does as that says. The way round it is to withdraw the check, which deletes its counts and who recorded them.
3. **Should retiring a trap by mistake be final?** Retiring the trap above unflags its site, with a 204 that doesn't say so. To get the alarm back, the trap has to be added again and its check typed in again.
4. **Should tomorrow's date hide today's catch?** On 2027-01-07, a check of 0 moths dated 2027-01-08 was accepted. Today's check, at 22.7 a night, then left the site unflagged. README.md lists this limit.
5. **Should a check that counts nothing shorten the next one's nights?** Ten moths in ten nights are under threshold. A late check dated the day before, with no counts, makes that ten in one night, and flags the site. That's right only if the trap was emptied at that visit.
6. **Should invisible characters make a label different?** A label of just a zero-width space (U+200B) isn't blank, and "a" followed by one can be in use beside "a". So can "Row 5" with a no-break space beside "Row 5". Pasted text could give two traps labels that look the same.

### What I tried

- 1,500 random requests, one at a time: checks, late entries, withdrawals, corrections, treatments, retirements, thresholds and trigger levels. After each, a separate model worked out the nights, catches, flags and pests from the listed checks and treatments. They always agreed.
- 3,600 more from six clients at once, on six traps or so. The model agreed after each round, and no acknowledged check was lost. 15 got 503, and the longest wait was 3.3 s. With only checks being sent, 24 crews at their own sites, or 20 clients at one, got no 503.
- Killing and restarting the server during 720 writes that were retried under their `idempotency-key`. No check or treatment was lost or saved twice.
- Strangers, technicians at another site, another site's trap in the path, a reused key, and a cursor from another list or account.
- Repeated, empty and badly escaped query keys, nulls, NULs, repeated fields, and dates from year 0 to the day after tomorrow.
- A million checks at 400 sites, and a season at a site of 2,000 traps, both loaded by SQL. A new threshold took up to 2.6 s, and a treatment 1 s. The slowest request was a search by species alone, for a technician with many sites: 1.5 s with 100 sites and 4.2 s with 199, against 0.01 s for a manager.
- Writing wrong nights, counts, thresholds, treatments and flags straight to the database. It refused each. It does accept two traps in use with one label, which only the server prevents.

I didn't try an upgrade from an older build.
