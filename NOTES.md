# Notes

## Rules that must always hold
**Who may do what**
- Farmers see only their own herds. Another farm looks the same to them as one that doesn't exist.
- Farmers can't alter the trimmer's findings, whether directly, by changing a visit, or by removing or retagging an examined cow.
- Only a farm's own farmers, or a trimmer, see or change its pens, their changes, its cows and its moves.
- Only a trimmer sets the look-back periods, adds a farm, decides who its farmers are, changes a tag or joins two cows. Only an admin deletes a farm or makes someone a trimmer.
- Nothing that a farmer does takes a farm past a limit, and no limit stops the trimmer from recording or correcting an examination, even of a new cow.

**Records**
- Every examination belongs to a visit and a cow, and every move to a cow and a pen, of the same farm. A pen's changes go with it, and all of a farm's records go with the farm.
- A cow is in one pen on any day, and is examined at most once on any day. A farm has one visit a day, and a pen has one change a day and up to 20 in all.
- No visit, move, leaving or change to a pen is dated in the future, and no cow is moved or examined after the day that she left.
- Only "Bring her back", "Same cow" or deleting her farm takes away a cow's leaving. Joining two cows loses no finding or move, and changes no other cow.
- No examination has a problem on a foot that it says wasn't lifted, and each has at least one foot lifted.
- A move that's saved has every cow who was ticked for it, unless she was taken off its list.
- An import never says that it succeeded when part of what was dropped went unread.

**Tracing**
- A problem is new only if the cow's previous examination looked for that kind, lifted that foot, and found the foot free of it. If the foot had it then, it's lingering. "Not lifted" changes no figure of a farm where every foot is lifted.
- A problem is traced to the pen that the cow lived in on the look-back date: the day of the examination, less the period for that kind of problem. With no known pen on that date she's listed separately, and no pen is blamed for her.
- A pen's share is the examined cows with a new problem traced to it, out of all the examined cows that lived in it back then.
- Before rounding, a farm's expected cases add up to those found. If all pens have the same hits per check for each kind, none has any extra, however long cows stay.
- A change to a pen is never credited or blamed for a check whose look-back date came before it, and it alters no finding, share or ranking.

## Other rules that a user would notice
**People**
- Trimmers work as one practice: they see every farm, and share the look-back periods, which farmers can read. They invite and disable farmers, and can do all that a farmer can. An admin can do all that a trimmer can.
- Anyone can create an account. It's a farmer's, and shows no herd until a trimmer adds it to a farm. Adding someone who hasn't accepted their invitation mails them a new link, which ends the old one. A disabled account can't be added.

**Reports**
- A report covers the last three visits unless another span is chosen. A visit with no cows recorded doesn't count as one. A pen's trend has the last 12 visits, apart from the farm's first, whichever were chosen.
- Reports are worked out afresh, so a late move, a corrected finding or a new look-back period changes those of past visits too. A farmer's moves can therefore change which pen a finding points to.
- Every examined cow is placed once for each kind of problem, by that kind's period, whether or not she has it or it was looked for. Under "Any problem" she counts in each pen that one of those dates puts her in, and as a new case only in the pen that her own problem points to. With no known pen, she's listed with the earliest date that lacks one, and just the cases that point to no pen.
- A share counts a cow once in each pen, so over several visits a pen that cows stay in has a higher share than one they pass through. A cow with both a new problem and a lingering one counts in both shares. Shares decide neither the order of the list nor which pens stand out. Every percentage is rounded to the nearest.
- A "First exam" case is counted apart from the new and lingering ones, whatever an examination before her previous one found. She still counts as examined, so a pen of heifers on their first trim has a share of 0% even if all of them are lame. The report counts the cows whose earliest examination it covers as having "had their first exam". For other cows, notes name the kinds that weren't looked for last time, and say if a case is on a foot that wasn't lifted. The report's notes are about every kind, and a pen's are about the cases that it lists.
- A check is one examination for one kind, where both it and her previous examination cover that kind, and at least one foot was lifted at both. It belongs to her pen on that kind's look-back date, and with no known pen it counts nowhere. It's a hit if she has a new case of that kind, on however many feet.
- Over the chosen visits, a kind's rate is the farm's hits divided by its checks. A pen's "Found" is its hits, and "Expected" is its checks times that rate. Under "Any problem", each is summed over the kinds. Expected is then rounded to one decimal place, with a half going up, and "Extra" is found less that, so a row always adds up.
- The list of pens and its bars go by extra as shown, most first, and then by name. A pen with under 10 examined cows is marked "Few cows", and follows the rest. A pen with no checks says "Nothing to compare", and comes last. One with no examined cows isn't listed.
- A pen stands out for a kind when it passes the thresholds in README.md, with Yates's chi-squared at least 10.83. Chance gives that once in a thousand times, so among a report's many comparisons one will now and then be chance. Its card gives its hits per check, and the other pens', as percentages too.

**Changes to a pen**
- They're on the pen's screen, newest first, which the report and the farm's list of pens both link to. Each has 1 to 200 characters that aren't all blank. A new sample farm has one that helped.
- For the chosen kind, a change shows the pen's hits out of checks Before and After, from all visits, with the other pens' for the same dates. After has look-back dates from its day until the day before the pen's next change. Before has earlier ones, back to the day of the previous change.
- It says "Too few cows" if either of the pen's sides has checks of under 10 cows. Otherwise it says "Fewer cases" or "More cases" if one side would stand out from the other at 6.63, and else "Could be chance". The other pens' figures don't affect that.
- Under "Any problem", a change has a row for each kind with a hit on either of the pen's sides, even a retired one. Kinds are never summed. The "Fewer cases" and "More cases" rows come first, and both they and the rest keep the order of the kinds.
- A row of the latest change that has no checks After gives the first day on which an examination could count: the change's day plus that kind's look-back period. If the change has no rows, and no checks After for any kind, it gives the earliest such day of the kinds in use.

**Examinations**
- The app starts with seven kinds of problem, whose periods are guesses for the trimmer to adjust. A period is 0 to 365 days.
- A kind can be retired but not removed. It's still offered for a cow who had it last time, and is still in the report and the trend for the visits at which it was found.
- An examination covers the feet that were lifted, for the kinds that the form offered when it was first saved and any that it now has marked. A correction doesn't change what was offered, even if it changes the tag. One that an earlier release saved without those has all four feet lifted, for the kinds that were on the list at the upgrade, retired or not.
- Each cow starts with all four feet lifted. At the chute or in a correction, one tap marks a foot "Not lifted", and another takes that off. "Hinds only" marks both front feet, and takes nothing off. Neither marks a foot that has a problem, and marking a problem takes "Not lifted" off that foot. With no foot lifted, Save is refused with "Lift at least one foot."
- Farmers see findings as soon as they're saved. The visit's list, the cow's screen and the spreadsheet's last column name the feet that weren't lifted, in the order of the chute's columns. She still counts as examined, and as "Sound" if nothing was found.
- The foot buttons at the chute stay where they are, whatever tag is typed and whichever feet are "Not lifted". So a retired kind's row comes after the rest, and a long note from last time scrolls. At 390 by 844 px, with the seven starting kinds, they and Save are all in view without overlapping, and the note is below them.
- What's entered for the next cow stays on the trimmer's device until it's saved or discarded. A correction that's half made may be lost on a reload.

**Cows and tags**
- A cow is added when her tag is first moved or examined, and is forgotten with her last record. A leaving is a record, so with no other she stays under "Have left". "Bring her back" then forgets her and returns to Cows, and "Same cow" forgets her if her tag has had no later wearer.
- Tags ignore case, and numbers ignore leading zeros, so 042 is 42. A search for 042, on Cows or at a visit, finds cow 42 as well as every row that has 042 in it.
- A tag can be reused from the day after its cow left. A typed tag means the first of its wearers who hadn't left by that day, or else a new cow, while a cow who's ticked or picked is herself on any day. A retag has no date, so after cow 8 takes sold cow 7's tag, a late record from before the sale goes to the sold cow if it says 7, and adds a cow if it says 8. A tag's next wearer can't leave until after the earlier one did, a visit can't be moved back to a day when one of its tags meant another cow, and "Bring her back" is refused once her tag has gone to another.
- A cow can't go away and return. "Bring her back" and "Same cow" say that she never left, so her last pen can be blamed for the time that she was away. For a cow who'll return, add a pen such as "At the rearer".
- "Same cow" puts right a wrong "She has left", for the last of a tag's earlier wearers to leave. The chute offers it when the typed tag means no cow, or one with no earlier examination, and a trimmer who ignores it gets a new cow. It's also on the screen of any cow whose tag had an earlier wearer.
- "Same cow" asks first, and can't be undone. It keeps once a move that both cows have, removes the earlier leaving but not the later cow's, and leaves the marks at the chute. It's refused, naming the day, if both were examined on one day or moved to different pens on one day. It's also refused if the tag's cows have changed since it was offered.

**Moves**
- A cow's second move on one day is refused until the first is undone. Each move says who recorded it. A farmer can undo any, even the trimmer's, and nothing logs that. A search of the moves is up to 200 characters.
- A pen that cows have lived in can be renamed, but not removed.
- Ticks on Cows last through searching, filtering, sorting, paging and a look at "Have left". The button counts every ticked cow who's still in the herd, in view or not, and the form lists them all. Saving the move clears them. "Clear selection" only clears those that match the search and the filter. Ticks alone go on a reload or on leaving the screen.
- Once the form is open, its list and its date stay on the device until they're saved or discarded, whether or not a pen is chosen. If the form is next opened with other ticks, or on another day, the list is offered by its tags. "Continue here" brings it back, and adds any cow who's ticked now.
- A list of moves or an import is saved whole or not at all. An import is up to 500 KB, it names each of its three columns once, its dates are written as 2027-01-31, and its pens have to exist.
- A drop of several files is refused, with "Drop one file at a time. Nothing was imported.", and the dialog stays open. A file that's dropped while another is being sent waits its turn, and the dialog closes only if both are imported.

**Limits and dates**
- A list, import or pen that would add to a farm's cows, moves or pens past their limit is refused whole, whoever sends it, and the message names the limit. A move that's already recorded adds nothing. A farm that's over a limit still opens, and its moves can be undone.
- Dates are from 2000 up to today, in whichever time zone is furthest ahead, and every form accepts today however long it has been open. The day of a new change, visit or leaving follows today until someone edits it. So does the day of "Move her", until anything in that form is entered.
