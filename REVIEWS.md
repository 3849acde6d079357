# Reviews

## 2027-01-07, at 3e0c096

One minor bug. I found no wrong catch or flag, no lost data, and no way into another crew's site.

### Bug: adding or correcting a trap gets 500 at a large site with long accented labels

- **Input.** At a new site, `POST /sites/:id/traps` 2,000 times, one at a time, each with a `set_on` of 2026-06-01 and a label of 96 `ᾂ` (U+1F82) and four digits, from 0000 to 1999. Then `PATCH` the first trap with a label of 100 `ᾂ`.
- **Right answer.** 201 for each trap, and 200 for the correction. The labels all differ, and NOTES.md allows 2,000 traps and 100 characters.
- **What it did.** The 1,358th request got 500, "this needs more CPU time than a request's limit of 250 ms". So did 216 later ones, and the site ended with 1,783 traps. The correction got that 500 in 1 of 5 tries, and later in 30 of 30. A check there was still recorded.
- **How likely.** Not very, and it depends on the machine's speed. With 1,999 labels of 100 characters of ordinary text, every correction passed. It took 0.04 s in English, 0.07 s in Greek, 0.09 s in Vietnamese and 0.15 s in Korean, which leaves a slower machine little room.

### For the owner to decide

None of these breaks a written rule. The examples have a threshold of 2 and a trigger level of 1.

1. **Should a slip in a correction be able to clear a flag unnoticed?** A trap set on 2026-06-01 has 12 moths on 2026-06-05, so its site is flagged. Correcting the date to 2025-06-01 gets 200, and unflags the site. The reply shows the trap's `is_over_threshold`, but not the site's flags as a check's reply does, and no route shows the old date. Sending the right date restores the flag.
2. **Is 409 right for a date on or after the trap's first check?** This is the open question in NOTES.md. The program does as that says. The way round it is to withdraw the check, which deletes its counts and who recorded them.
3. **Should retiring a trap by mistake be final?** Retiring the trap above unflags its site, with a 204 that doesn't say so. To get the alarm back, the trap has to be added again and its check typed in again.
4. **Should tomorrow's date hide today's catch?** On 2027-01-07, a check of 0 moths dated 2027-01-08 was accepted. Today's check, at 22.7 a night, then left the site unflagged. README.md lists this limit.
5. **Should a check that counts nothing shorten the next one's nights?** Ten moths in ten nights are under threshold. A late check dated the day before, with no counts, makes that ten in one night, and flags the site. That's right only if the trap was emptied at that visit.
6. **Should invisible characters make a label different?** A label of just a zero-width space (U+200B) isn't blank, and "a" followed by one can be in use beside "a". So can "Row 5" with a no-break space beside "Row 5". Pasted text could give two traps labels that look the same.

### What I tried

- 1,500 random requests, one at a time: checks, late entries, withdrawals, corrections, treatments, retirements, thresholds and trigger levels. After each, a separate model worked out the nights, catches, flags and pests from the listed checks and treatments. They always agreed.
- 3,600 more from six clients at once, on six traps or so. The model agreed after each round, and no acknowledged check was lost. 15 got 503, and the longest wait was 3.3 s. With only checks being sent, 24 crews at their own sites, or 20 clients at one, got no 503.
- Killing and restarting the server during 720 writes that were retried under their `idempotency-key`. No check or treatment was lost or saved twice.
- Strangers, technicians at another site, another site's trap in the path, a reused key, and a cursor from another list or account.
- Repeated, empty and badly escaped query keys, nulls, NULs, repeated fields, and dates from year 0 to the day after tomorrow.
- A million checks at 400 sites, and a season at a site of 2,000 traps, both loaded by SQL. A new threshold took up to 2.6 s, and a treatment 1 s. The slowest request was a search by species alone, for a technician with many sites: 1.5 s with 100 sites and 4.2 s with 199, against 0.01 s for a manager.
- Writing wrong nights, counts, thresholds, treatments and flags straight to the database. It refused each. It does accept two traps in use with one label, which only the server prevents.

I didn't try an upgrade from an older build.
