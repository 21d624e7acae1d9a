# Reviews

## 2027-01-09, at 754a420
Dates are in 2026, unless they give a year.

### What was tried
- **In scenes:** saving at the chute over a slow, dead or lossy network; correcting, deleting and recording a cow again; reused and changed tags; undoing and re-entering moves; drafts across a reload and a night; pasted lists; 13 odd imports; kinds that were added or retired; a farmer who's removed while looking. The chute and a correction were seen in Chromium at 390 px, and the sample's report at 1200 px.
- **On the built server:** an invitation through to signing in, a stranger, another farm's ids, a repeated call, ten callers recording one cow at once, odd notes in the spreadsheet, and a kill and restart. Nothing was wrong.
- **For size:** with 20,000 cows, 200,000 moves and about 100,000 examinations, the report, a pen, the spreadsheet and the lists of visits and cows each took under 2 s.

### Bugs, worst first
**1. Undoing a sold cow's only move also erases that she left, with no warning.** Her records then go to the next cow with her tag, and the wrong pen is blamed.
- **Input:** Cows 6, 7 and 8 move to A on 01-01. Cows 6 and 7 leave on 03-01. A heifer with tag 7 moves to B on 06-01, is sound on 06-02, and has a sole ulcer on 07-01. The farmer sees that January's pen was wrong, so undoes that move and enters 6, 7 and 8 again, to C on 01-01.
- **Right:** 6 and the first 7 have still left, and the heifer's ulcer still has "No known pen" on 04-22. Only a move was undone, and all that the question said was "It will be taken off the record of 3 cows." NOTES.md forgets a cow when all of her records are undone, and nobody undid her leaving. Undoing a move is the only way to correct it.
- **Seen:** "Have left" is empty, and sold cow 6 is back in the herd. The heifer has the sold cow's move, and her row is `2026-07-01,7,Sole ulcer,Left hind,New,2026-04-22,C,,`.
- **Deleting her only examination does the same.** Cow 7, who has no moves, is sound on 06-01 and leaves on 07-01. A heifer with tag 7 has an ulcer on 10-01, which is "First exam". The trimmer deletes June's examination and records it again. The leaving is gone, the two are one cow, and the ulcer is "New".

**2. Cows who are ticked for a move are dropped, with no notice.**
- **Input:** On Cows, search for 41 and tick her, and then do the same for 52 and 63. Or tick 1 and 3, press "Move 2 cows", reload before choosing a pen, and press "Move cows".
- **Right:** Three cows are ticked, or the list of two is offered again. NOTES.md says that a farmer's list of cows to move stays until it's saved or discarded.
- **Seen:** The button says "Move 1 cow", and clearing the search unticks 63 too. After the reload the form is empty, with no "Continue here". Ticks do last from page to page, and through a reload once a pen has been chosen.

**3. A search for a tag as it's printed, with its leading zeros, finds no cow.**
- **Input:** Move and examine cow 042. Search for 042 on Cows, or in a visit's "Find a cow".
- **Right:** She's found. NOTES.md says that 042 is 42, and the search on Moves does find her.
- **Seen:** Both lists are empty, as if she weren't in the herd or hadn't been examined.

**4. In a correction, taking a retired kind's mark off the wrong foot removes its row.**
- **Input:** Cow 7 has foot rot on her left hind at her first examination, and foot rot is then retired. Correct her, and tap that mark off in order to put it on the right hind.
- **Right:** The row stays, since it was on her form, and NOTES.md says that a correction doesn't change what was offered.
- **Seen:** The row goes at that tap, so the finding can't be put back without cancelling. Marking the new foot first avoids it.

### For the owner to decide
Each of these follows NOTES.md, and each was seen.

1. **Should "Hinds only" count as a whole check?** It can praise a change or blame a pen for feet that nobody looked at, and neither screen says so.
   - A pen's 30 cows are sound on 02-01, and 10 have foot rot on the left front on 06-01. A footbath is recorded on 07-01, and on 10-01 all are "Hinds only". The footbath gets "Fewer cases", with 10 of 30 before and 0 of 30 after.
   - A and B have 40 cows each, all sound on 06-01. On 10-01 A's are "Hinds only", and 12 of B's have foot rot on the left front. B gets a card: "12 of 40 (30%) against 0 of 40 (0%) in other pens".
2. **Should a foot be compared with the last examination that lifted it?** This is the open question in NOTES.md. Foot rot on the left front in June and December, with "Hinds only" between, is "First exam" and not lingering. So is a fresh case on a foot that was sound in June. The chute says "Sound on Oct 1, 2026", and shows no "Had" on the foot that was lame.
3. **Should adding a kind change the shares of past visits?** Cows 1 to 20 are in A until 11 to 20 go to B on 03-01. All are sound on 06-01, and four of A's have ulcers on 10-01, which is 40% under "Any problem". Adding a kind with a period of 300 days makes that 20%. The grid gives the new kind "0% 0/20", though nobody looked for it.
4. **Should the chute warn that a tag's cow left that very day?** Cow 7 is sold in the morning, and cow 8 is retagged 7. Her lingering ulcer is then saved on the sold cow, as new and in the sold cow's pen. The chute only says "In A. Sound on Jun 1, 2026."
5. **Should a retag have a date?** The owner has kept this rule once before. After cow 8 takes sold cow 7's tag, an import that lists her old moves under 7 gives them to the sold cow. That shifted the sold cow's ulcer from A to B, with no warning.

Two gaps that the owner has already accepted are as NOTES.md says: ten lame heifers at their first trim have a share of 0%, and a cow who's brought back has her old pen blamed for the time that she was away.

## 2027-01-09, a second look, at 6ca44ff
The code is the same as in the review above, so this one looked elsewhere. Dates are in 2026, unless they give a year.

### What was tried
- **In scenes:** two trimmers correcting one cow, and deleting a visit that has just grown; a session that ends at the chute, and two people on one device; the chute's look-up with no network; a demoted trimmer, and an invited farmer who tries to join; sorting, filtering and paging the tables; dropping files; screens left open for days; the first and last time zones; and pens that are examined at different intervals.
- **On the built server:** the sample farm as 794ce05 saved it, which kept its shares and spreadsheet; periods of 0 and 365 days; every kind retired; odd email addresses; files in other encodings; and undoing a move of 20,000 cows. The only surprise was question 4 below.
- **In Chromium:** every screen of a farm at 390 px, with a long pen name and six years of visits; saving a tag that's typed without Enter; and pasting 2,000 tags.
- **For age:** ten years of weekly visits, with 15,000 cows, about 180,000 moves and 100,000 examinations, and 20 kinds. The usual report took under 1 s, "All visits" took 4 s, and a pen with 20 changes took 3 to 6 s.

### Bugs, worst first
**1. When several files are dropped on Import, only the first is read, and it says that it succeeded.** The missing moves then blame the wrong pen.
- **Input:** Cow 7 is sound on 06-01, and has a sole ulcer on 10-01. jan.csv moves 7 and 8 to A on 01-01, and feb.csv moves 7 to B on 02-01. The farmer drops both on "Import moves" at once.
- **Right:** Both are imported and the ulcer points to B, or the farmer is told that a file was left out. NOTES.md says that an import is saved whole or not at all.
- **Seen:** The dialog closes with "Imported 2 new moves.", and nothing mentions feb.csv. The ulcer is "in A on Jul 23".

**2. At 10 rows per page, a table that shrinks to between 11 and 25 rows loses its page buttons, and hides the other rows.**
- **Input:** Pen A has 20 new sole ulcers and 10 cases of foot rot. On its screen, set "Rows per page" to 10, and then choose "Sole ulcer".
- **Right:** All 20 cases can be reached, or the table at least says that it shows 10 of 20.
- **Seen:** "Cases that point here" lists cows 1 to 10 as if they were all, with no count, no page buttons and no "Rows per page". A reload brings the rest back.
- **Other tables do the same.** At a visit of cows 1 to 30, "Find a cow" with 1 shows 10 of its 12 matches, and leaves out cow 1 herself. On page 2 of 30 "Cows with no known pen", placing cows 1 to 8 leaves just 19 to 28 in view, with no way back or on.

**3. A pen's screen that's left open refuses today as the day of a change, and saves the day that it was opened.**
- **Input:** Open a pen's screen on 2027-03-01, and come back to that tab on 2027-03-03 or later. Type "Mats", and press "Record change", with or without entering today's date.
- **Right:** Today is offered and accepted. NOTES.md allows any date up to today.
- **Seen:** Today is refused, with "Value must be 03/01/2027 or earlier." If the date is left alone, the change is saved as of Mar 1, which is where its Before and After are then split.

### For the owner to decide
Each of these was seen, and none breaks a rule in NOTES.md.

1. **Should a check count the same however long it is since her previous examination?** Trimming more often makes a pen or a change look better, with just as many cases. The card and the verdict don't say so.
   - A and B have 60 cows each, all sound on 01-01. A's are next examined on 07-01, and 18 have a new ulcer. B's are examined on 03-01, 05-01 and 07-01, with 6 new ulcers each time. Both shares are 30%, but A gets a card: "18 of 60 (30%) against 18 of 180 (10%) in other pens".
   - A pen's 60 cows are sound on 01-01, and 18 have foot rot on 07-01. A footbath is recorded on 07-02, and the trimmer then comes every two months, and finds 6 new cases each time. That's 18 in each half year, and the footbath gets "Fewer cases".
2. **Should a trend give years, and open at its latest visit?** With visits twice a year from 2021, its bars say only "Sep 1", "Mar 1", "Sep 1" and so on. At 390 px it opens on the oldest six, so the last bar in view is from 2024 and looks like this year's.
3. **Should "Same cow" join two tags?** Cow 8 loses her tag and is given 900. Only a trimmer can retag her, so the farmer's next move adds a second cow. Her ulcer is then "First exam" with no known pen. "Change tag" is refused, since 900 is in the herd, and "Same cow" isn't offered.
4. **Should an import read a file in Windows' usual encoding, which Excel's plain "CSV" uses?** If a pen is called Kälber or Tom’s yard, it's refused with "There's no pen called “K�lber”", which doesn't say what to do. A cell such as `2" cut`, in a column that's said to be ignored, also gets the file refused.
5. **Should disabling an admin end the invitations that they sent?** One that they'd sent to a new admin still worked afterwards. People does list it, where it can be deleted.
6. **Should a list of cows to move follow the farmer between screens?** One that's begun on Cows isn't offered by "Move cows" on Moves, so it looks lost.
7. **Should a long pen name wrap in a list of cases?** With "First lactation heifers, north shed", a visit's "Correct" buttons are off the side of a 390 px phone. With 50 characters, the cow's screen cuts off the look-back date even at 1200 px.
