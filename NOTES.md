# Notes

## Open questions about the spec
- **Is there one flag for a site, or one for each species?** One. A trap is over threshold when any species in its latest check is, so two traps that are over for different species count as two.
- **What does a trap's first check count its nights from?** From the date that the trap was set, which is given when it's added.
- **May a check be entered late, after a later one?** Yes. It takes its place by date, and the check after it then counts its nights from it. Refusing it would leave that later catch spread over too many nights, which could hide an outbreak.
- **Does a flag expire, or clear once the site is treated?** Neither. A trap's latest check stands until its next one, or until a manager retires the trap.
- **Can a mistyped check be corrected?** No, since the spec only speaks of recording them. Its counts bear on the flag until that trap's next check.
- **Do managers have sites of their own?** No. The service is for one organization, and each manager sees every site.

## What must always hold
1. A catch per trap-night is the count divided by the nights since that trap's previous check.
2. Those nights are never zero or negative.
3. No trap has two checks on one date.
4. A site is flagged exactly when the number of its traps over threshold reaches its trigger level.
5. A check and the flag that it changes are saved together, or neither is.
6. A technician sees, and records checks at, only the sites that they're assigned to.
