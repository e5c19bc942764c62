# Notes

## Open questions for the owner
1. **Does a higher-ranking sign settle a disagreement below it?** SPEC.md says, with no exception,
   that such time is flagged and never shown as legal parking, so here it doesn't. Under a higher
   ban the timetable shows the ban. Under a higher sign that allows parking it shows a conflict.
   The two signs are flagged in both cases.
2. **Do signs still disagree for a driver whose permit lifts one of them?** Here they don't. That
   driver gets the remaining sign's answer, and the two signs are flagged for everyone else.
3. **Should a permit ever leave its holder worse off?** A lifted sign is treated as if it weren't
   there. So if "park 2h, except permit A" outranks a ban that doesn't except A, the holder of A
   gets the ban. That's the safer reading, since nothing says that the permit lifts the ban.

## Rules that must always hold
1. Every minute on every stretch has exactly one answer for a given driver.
2. The order in which the signs were listed makes no difference.
3. The answer comes from the highest-ranking signs in force, and names them.
4. An overnight ban goes on past midnight, including from Sunday into Monday.
5. A permit or a holiday lifts only the signs that say it does.
6. When signs of equal rank disagree, the place, hours and signs are flagged, and that time is never
   shown as legal parking.
7. The stretches of a curb cover all of it, and the rules never change within one.
