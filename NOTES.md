# Notes

## Open questions
None.

## Rules that must always hold
1. Renaming, splitting or merging a field never clears a restriction.
2. A planting is approved only when every plot in it has finished all its waiting periods.
3. Clear, restricted and unknown acres add up exactly to the field's area.
4. Ground whose history we don't know is never called clear.
5. The whole field can be sown on the first date that's reported, and on no day between the proposed date and that one.
6. No plot is in two fields on the same day.
7. A restriction can be cut short in only these ways: the adviser changes a period or a season, an owner voids an event, which stays on file, a harvest is recorded, or a sowing names an approval. The last two shorten only the named event's restrictions, and only on their own plots. Restoring a harvest or a sowing counts as recording it.
8. While a crop's advice is incomplete, a plot is never called clear or approved for it unless it was in a field on each of the 730 days that end on the proposed date.
9. Removing a name never removes or changes an event or a waiting period, and never ends a wait.
10. A planting is never approved on a plot where another crop stands, or is approved to stand, on its date or during its season.
11. Renaming, splitting or merging never frees ground under a standing crop, or moves its end.
12. Once restored, an event counts exactly as if it had never been voided.
13. Only an owner can restore an event, and doing so changes no other event.
14. A field is never put on the map for a day on which a planting or a treatment that isn't void covers only part of it, even if the two requests arrive together.
15. Correcting a plot's acres never changes which plots are clear, restricted or unknown, or when they're ready.
16. A plot's list of events has exactly those that cover it.

## Other rules
- Two things make ground unknown: a recent day when the plot was in no field (README.md says how recent), and a treatment on it that has no period before the proposed crop. Unknown ground is never approved.
- A field's records are taken to be complete from its first day. So dating a field back to 2020 says that everything done on it since 2020 has been entered.
- Two crops with no period between them need no wait, so one can be sown on the day that the other ends. A crop whose season is 0 days stands on no day, unless a later harvest is recorded.
- A harvest after the season's end makes the crop stand until then, and puts off its waits from harvest.
- A harvest also covers shared plots that already have one, and counts there if it's the earlier, or once the other is voided. To correct a harvest's date, void it and record it again.
- Voiding a planting leaves its harvests listed, though they count for nothing. Voiding an approval leaves its sowings in force, and in its `sown_plot_ids`.
- A planting, a treatment or a harvest is restored whatever has happened since. That includes a harvest whose planting is void or has been harvested again, and a sowing whose approval is void or whose ground is no longer clear.
- An approval is restored only if, on its plots where no sowing names it, the ground is clear on its day and no crop stands there in its season (`not_clear`), and it upsets no other approval (`upsets_approval`). A sowing of its crop on its day is its own, and isn't held against it, but a second approval is. Its date may have passed. Otherwise it stays void, even if it had stopped standing before it was voided.
- A harvest, or a sowing that names an approval, is checked in this order: a date in the future, the event that it names, whether the field is on the map, and then the ground.
- Only a crop shows `season_days`, and an event shows `planting_id` or `approval_id` only if it has one.
- A wait of 30 days from 1 June restricts 1 to 30 June. An event doesn't restrict the days before it.
- If a crop has its own period and there's also one for every crop, both have to finish. A period of 0 days says that a treatment is safe.
- A new or changed period applies to past events too.
- A plot that's both under a restriction and in doubt counts as restricted.
- An event's field has to be on the map that day, and any event but a harvest covers all of it. It stays on those plots even if a split or a rename is later dated before it.
- Plantings, treatments and harvests can't be dated in the future, nor approvals in the past. A date counts as today's if it's today in any time zone, except that an approval can't be dated before a planting or a treatment that's recorded on any of its plots.
- A sowing that names no approval is recorded whatever is on the ground. Recording a sowing doesn't approve it, or end a crop that's standing there.
- An approved planting counts from its date, sown or not, until it's voided or a sowing names it. If the crop is sown on another day without naming it, or not at all, an owner should void the approval. Several sowings may name one approval.
- A sowing that names an approval is recorded even if its season reaches the next approval, whose review then says that it no longer stands.
- An approval is refused (`upsets_approval`) if its own season or wait would still be running on the day of another approval, on any of its plots where no sowing has taken that one's place. `ready_on` speaks only of the ground, so a plan for that day can still be refused in this way.
- A treatment or new advice is accepted after an approval, and its review then says whether it still stands. Nobody is notified, so look there before sowing.
- An approval and its review speak only of the approved day, so it still stands if the field is sprayed on a later one. To sow late, ask about the new date. That holds for sown plots too, so a spraying between an early sowing and that day can stop it standing.
- When an approval is reviewed, sowings that name it, and sowings and approvals of its crop on its day, count as the same planting, and don't restrict it. They do count toward any later `ready_on`, which supposes that only this approval is voided.
- A redraw may drop plots, or take in ones that are in no field. Its new fields retire when the old ones would have, so those have to agree (`retirements_differ`).
- A `partly_covered` refusal names the earliest such event on any of a redraw's new fields, and the lowest id on a tie. Each event is judged alone, so two that cover a field between them still refuse it. So does a restored one, even if the field is only being renamed.
- To correct a field, redraw it on its first day. A plot can't be renamed or removed.
- A crop or a treatment can't be edited, apart from a crop's season. The adviser may remove one that no event and no waiting period names, which frees its name. Approvals and voided events count as uses, and a deleted period doesn't.
- If a removal and a first use of the name arrive together, one succeeds, and the other is refused as if it had come second.
- Removing a treatment can complete a crop's advice, and so end a doubt about new ground sooner. A doubt isn't a restriction or a wait (rules 7 and 9).
- Roles are separate, but people needn't be: an owner can issue a token for anyone's account, and use it.
- The earlier values of a period, a season or a plot's acres aren't kept.
- When a token is ended, its requests that are still on their way get 401. One whose transaction had begun may finish, as if it had come first.
- Plots' names are unique, and so are crops' and treatments' together, ignoring case and outer spaces. Fields may share a name.
- Limits: a plot has up to 100,000 acres, to four decimal places; a field 10,000 plots; a redraw 1,000 new fields; a period or a season 36,500 days; a name 100 characters; a reason 1,000; a request 1 MiB.
- There's no quota on history. A report lists the plots under each restriction and doubt, so on 10,000 plots it runs out of memory (507) at about 1,000 of those for each plot. It runs out of time (503) at about 25,000 events for each, and events after its date take up to twice as long. An approval then fails too, with a 500 if it's out of memory. Fewer plots can still be asked about.
