# Notes

## Who may do what
| | Farmer | Trimmer | Admin |
|-|-|-|-|
| See a farm's cows, moves, visits and report | Their own farms | Every farm | Every farm |
| Add pens, record and undo moves, say that a cow has left | Their own farms | Every farm | Every farm |
| See, record, correct and remove the changes to a pen | Their own farms | Every farm | Every farm |
| Record, correct or delete visits and findings, change a cow's tag, or join two cows | No | Yes | Yes |
| Set the look-back periods | Only read them | Yes | Yes |
| Add a farm, and say who its farmers are | No | Yes | Yes |
| Invite or disable a farmer | No | Yes | Yes |
| Delete a farm, or make someone a trimmer | No | No | Yes |

Trimmers work as one practice: they see every farm, and share the look-back periods. They may record moves, as for a farmer who hands over a paper list, and each move says who recorded it.

Anyone can create an account. It's a farmer's, and shows no herd until a trimmer adds it to a farm. Adding someone who hasn't accepted their invitation mails them a new link, which ends the old one. A disabled account can't be added.

## Rules that must always hold
- Farmers see only their own herds. Another farm looks the same to them as one that doesn't exist.
- Farmers can't alter the trimmer's findings, whether directly, by changing a visit, or by removing or retagging an examined cow.
- Only a trimmer joins two cows. Joining loses no finding or move, and changes no other cow.
- Only "Bring her back", "Same cow" or deleting her farm takes away a cow's leaving.
- Only a trimmer sets the look-back periods.
- Only a trimmer adds a farm or decides who its farmers are.
- Only a farm's own farmers, or a trimmer, change its pens, cows and moves.
- A problem is new only if the cow's previous examination looked for that kind, lifted that foot, and found the foot free of it. If the foot had it then, it's lingering.
- No examination has a problem on a foot that it says wasn't lifted, and each has at least one foot lifted.
- "Not lifted" changes no figure of a farm where every foot is lifted.
- A problem is traced to the pen that the cow lived in on the look-back date: the day of the examination, less the period for that kind of problem.
- A cow with no known pen on the look-back date is listed separately, and no pen is blamed for her.
- A pen's share is the examined cows with a new problem traced to it, out of all the examined cows that lived in it back then.
- Before rounding, a farm's expected cases add up to those found. If all pens have the same hits per check for each kind, none has any extra, however long cows stay.
- A change to a pen is never credited or blamed for a check whose look-back date came before it.
- Only a farm's farmers and the trimmer see or edit its changes. A change alters no finding, share or ranking.
- A move that's saved has every cow who was ticked for it, unless she was taken off its list.
- An import never says that it succeeded when part of what was dropped went unread.
- A pen has one change a day, and up to 20. They go when their pen or farm does.
- Nothing that a farmer does takes a farm past a limit, or stops the trimmer from recording a cow.
- A cow is in one pen on any day, and is examined at most once on any day.
- No visit, move, leaving or change to a pen is dated in the future.
- No cow is moved or examined after the day that she left.
- Every examination belongs to a visit and a cow, and every move to a cow and a pen, of the same farm.

## Other rules that a user would notice
**Reports**
- A report covers the last three visits unless another span is chosen. A visit with no cows recorded doesn't count as one.
- Reports are worked out afresh, so a late move, a corrected finding or a new look-back period changes those of past visits too. Farmers record the moves, so they can change which pen a finding points to, though not the finding.
- A problem at a cow's first examination is neither new nor lingering, and is counted apart as "First exam". She still counts as examined, so a pen of heifers on their first trim has a share of 0% even if all of them are lame. The report says how many there are.
- Every examined cow is placed once for each kind of problem, by that kind's period, whether or not she has it. Under "Any problem" she counts in each pen that one of those dates puts her in, and as a new case only in the pen that her own problem points to.
- A share counts a cow once in each pen. So over several visits, a pen that cows stay in has a higher share than one they pass through. Shares decide neither the order of the list nor which pens stand out.
- A cow with both a new problem and a lingering one counts in both shares.
- A check is one examination for one kind, where both it and her previous examination cover that kind, and at least one foot was lifted at both. Otherwise no case could be new. It counts as one check, however many feet that is. It belongs to her pen on that kind's look-back date, and with no known pen it counts nowhere. It's a hit if she has a new case of that kind, on however many feet.
- Over the chosen visits, a kind's rate is the farm's hits divided by its checks. A pen's "Found" is its hits, "Expected" is its checks times that rate, and "Extra" is found less expected. Under "Any problem", each is summed over the kinds.
- Expected is rounded once, after that sum, to one decimal place with a half going up. Extra is found less the rounded figure, so a row always adds up.
- The list of pens and its bars go by extra as shown, most first, and then by name. A pen with under 10 examined cows is marked "Few cows", and follows the rest. A pen with no checks says "Nothing to compare", and comes last. One with no examined cows isn't listed.
- A pen stands out for a kind when it and the other pens together each have checks of at least 10 cows, at least 3 cows had a hit there, and its hits per check are higher, with Yates's chi-squared at least 10.83. Chance gives that once in a thousand times. A report makes many such comparisons, so now and then one will be chance.
- The card of a pen that stands out gives its hits per check, and the other pens', as percentages too. They're rounded as a share is.
- A pen's trend has the last 12 visits, apart from the farm's first.

**Changes to a pen**
- They're on the pen's screen, newest first, which the report and the farm's list of pens both link to. Each has 1 to 200 characters that aren't all blank, and is dated as a move is.
- For the chosen kind, a change shows the pen's hits out of checks Before and After, from all visits, with the other pens' for the same dates. After has look-back dates from its day until the day before the pen's next change. Before has earlier ones, back to the day of the previous change.
- It says "Too few cows" if either of the pen's sides has checks of under 10 cows. Otherwise it says "Fewer cases" or "More cases" if one side would stand out from the other at 6.63, and else "Could be chance". The other pens' figures don't affect that.
- Under "Any problem", a change has a row for each kind with a hit on either of the pen's sides, even a retired one. Kinds are never summed. The "Fewer cases" and "More cases" rows come first, and both they and the rest keep the order of the kinds.
- A row of the latest change that has no checks After gives the first day on which an examination could count: the change's day plus that kind's look-back period. If the change has no rows, and no checks After for any kind, it gives the earliest such day of the kinds in use.
- A new sample farm has a change that helped.

**Examinations**
- An examination covers the feet that were lifted, for the kinds that the form offered when it was first saved and any that it now has marked. A correction doesn't change what was offered, even if it changes the tag.
- An examination that an earlier release saved covers the kinds that were on the list at the upgrade, retired or not, and none that's added later. One that was saved before there was "Not lifted" had all four feet lifted.
- A problem whose kind her previous examination didn't cover is "First exam". She isn't counted among the cows who had their first exam. The report names such kinds under its headline, and so does the screen of a pen that has such a case.
- A problem on a foot that her previous examination didn't lift is "First exam" too, whatever an earlier one found, and she isn't counted among those cows either. A report that covers such a case says why, and so does the screen of the pen that it points to.
- Each cow starts with all four feet lifted. At the chute or in a correction, one tap marks a foot "Not lifted", and another takes that off. "Hinds only" marks both front feet, and takes nothing off.
- Marking a problem takes "Not lifted" off that foot. A foot with a problem marked can't be made "Not lifted", and "Hinds only" leaves it alone.
- An examination with no foot lifted is refused, with "Lift at least one foot."
- The visit's list, the cow's screen and the spreadsheet's last column name the feet that weren't lifted, in the order of the chute's columns. She still counts as examined, and as "Sound" if nothing was found.
- A look-back period is 0 to 365 days. The app starts with seven kinds of problem, whose periods are guesses for the trimmer to adjust.
- A kind can be retired but not removed. It's still offered for a cow who had it last time, and still reported for the visits at which it was found.
- The foot buttons at the chute stay where they are, whatever tag is typed and whichever feet are "Not lifted". So a retired kind's row comes after the rest, and a long note from last time scrolls.
- At 390 by 844 px, with the seven starting kinds, every foot button and Save are in view without scrolling or overlapping. The note is below them.
- What's entered for the next cow stays on the trimmer's device until it's saved or discarded, as does a farmer's list of cows to move. A correction that's half made may be lost on a reload.
- A farm has one visit a day. Farmers see findings as soon as they're saved.

**Cows and moves**
- The day of a move counts for the pen that she moved to. A second move on the same day is refused until the first is undone.
- Ticks on Cows last through searching, filtering, sorting, paging and a look at "Have left". The button counts every ticked cow who's still in the herd, in view or not, and the form lists them all. Saving the move clears them. "Clear selection" only clears those that match the search and the filter. Ticks alone go on a reload or on leaving the screen.
- Once the form is open, its list lasts until it's saved or discarded, whether or not a pen is chosen. If the form is next opened with other ticks, or on another day, the list is offered by its tags. "Continue here" brings it back with its date, and adds any cow who's ticked now.
- A list of moves or an import is saved whole or not at all. An import is up to 500 KB, it names each of its three columns once, its dates are written as 2027-01-31, and its pens have to exist.
- A drop of several files is refused, with "Drop one file at a time. Nothing was imported.", and the dialog stays open. A file that's dropped while another is being sent waits its turn, and the dialog closes only if both are imported.
- A list, import or pen that would add to a farm's cows, moves or pens past their limit is refused whole, whoever sends it, and the message names the limit. A move that's already recorded adds nothing. No limit stops an examination or its correction, even of a new cow.
- A farm that's over a limit still opens, and its moves can be undone.
- A cow joins the herd when her tag is first moved or examined, and is forgotten with her last record. A leaving is one of her records, so with no other she stays under "Have left", and her tag still means her up to that day.
- "Bring her back" forgets a cow whose leaving is her only record, and returns to Cows. It's refused, as for any cow, if her tag has gone to another. "Same cow" forgets her too, if her tag has had no later wearer.
- Tags ignore case, and numbers ignore leading zeros, so 042 is 42. A search for 042, on Cows or at a visit, finds cow 42 as well as every row that has 042 in it.
- Once a cow has left, her tag means a new cow from the next day, and still means her on any earlier day. So its next wearer can't leave until after she did. A cow who's ticked or picked from a list is herself on any day.
- A typed tag on an earlier day means the first of its wearers who hadn't left by then, going by each cow's latest tag, since a retag has no date. After cow 8 takes sold cow 7's tag, a late finding or move from before the sale goes to the sold cow if it says 7, and adds a cow if it says 8.
- A cow can't go away and return. "Bring her back" and "Same cow" say that she never left, so her last pen can be blamed for the time that she was away. For a cow who'll return, add a pen such as "At the rearer".
- A cow can't leave before her last move or examination, and a visit can't be moved to a day after one of its cows left, or back to a day when one of its tags meant another cow.
- Moves are the farmer's own records. They can undo any, even one that the trimmer recorded. That isn't altering a finding, and nothing logs it.
- "Same cow" puts right a wrong "She has left". The chute offers it when the typed tag means no cow, or one with no earlier examination, and an earlier wearer has left. A trimmer also gets it on the screen of any cow whose tag had an earlier wearer. It's about the last of those to leave. A trimmer who ignores it gets a new cow.
- It asks first, and can't be undone. It leaves one cow with the moves and examinations of both, keeps a move that both have once, and removes the earlier leaving but not the later cow's. Marks at the chute stay.
- It's refused, naming the day, if both were examined on one day or moved to different pens on one day. It's also refused if the tag's cows have changed since it was offered.
- A search of the moves is up to 200 characters.
- A pen that cows have lived in can be renamed, but not removed.
- Dates are from 2000 up to today, in whichever time zone is furthest ahead. Every form accepts today, however long it has been open.
- The day of a new change, visit or leaving shows today and saves today until someone edits it. So does the day of "Move her", until anything in that form is entered. A list of cows to move keeps the date that it has.
