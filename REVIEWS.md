# Reviews

## 2027-01-09, at 754a420
Dates are in 2026, unless they give a year.

### What was tried
- **In scenes:** saving at the chute over a slow, dead or lossy network; correcting, deleting and recording a cow again; reused and changed tags; undoing and re-entering moves; drafts across a reload and a night; pasted lists; 13 odd imports; kinds that were added or retired; a farmer who's removed while looking. The chute and a correction were seen in Chromium at 390 px, and the sample's report at 1200 px.
- **On the built server:** an invitation through to signing in, a stranger, another farm's ids, a repeated call, ten callers recording one cow at once, odd notes in the spreadsheet, and a kill and restart. Nothing was wrong.
- **For size:** with 20,000 cows, 200,000 moves and about 100,000 examinations, the report, a pen, the spreadsheet and the lists of visits and cows each took under 2 s.

### Bugs, worst first
**1. Undoing a sold cow's only move also erases that she left, with no warning.** Her records then go to the next cow with her tag, and the wrong pen is blamed.
- **Input:** Cows 6, 7 and 8 move to A on 01-01. Cows 6 and 7 leave on 03-01. A heifer with tag 7 moves to B on 06-01, is sound on 06-02, and has a sole ulcer on 07-01. The farmer sees that January's pen was wrong, so undoes that move and enters 6, 7 and 8 again, to C on 01-01.
- **Right:** 6 and the first 7 have still left, and the heifer's ulcer still has "No known pen" on 04-22. Only a move was undone, and all that the question said was "It will be taken off the record of 3 cows." NOTES.md forgets a cow when all of her records are undone, and nobody undid her leaving. Undoing a move is the only way to correct it.
- **Seen:** "Have left" is empty, and sold cow 6 is back in the herd. The heifer has the sold cow's move, and her row is `2026-07-01,7,Sole ulcer,Left hind,New,2026-04-22,C,,`.
- **Deleting her only examination does the same.** Cow 7, who has no moves, is sound on 06-01 and leaves on 07-01. A heifer with tag 7 has an ulcer on 10-01, which is "First exam". The trimmer deletes June's examination and records it again. The leaving is gone, the two are one cow, and the ulcer is "New".

**2. Cows who are ticked for a move are dropped, with no notice.**
- **Input:** On Cows, search for 41 and tick her, and then do the same for 52 and 63. Or tick 1 and 3, press "Move 2 cows", reload before choosing a pen, and press "Move cows".
- **Right:** Three cows are ticked, or the list of two is offered again. NOTES.md says that a farmer's list of cows to move stays until it's saved or discarded.
- **Seen:** The button says "Move 1 cow", and clearing the search unticks 63 too. After the reload the form is empty, with no "Continue here". Ticks do last from page to page, and through a reload once a pen has been chosen.

**3. A search for a tag as it's printed, with its leading zeros, finds no cow.**
- **Input:** Move and examine cow 042. Search for 042 on Cows, or in a visit's "Find a cow".
- **Right:** She's found. NOTES.md says that 042 is 42, and the search on Moves does find her.
- **Seen:** Both lists are empty, as if she weren't in the herd or hadn't been examined.

**4. In a correction, taking a retired kind's mark off the wrong foot removes its row.**
- **Input:** Cow 7 has foot rot on her left hind at her first examination, and foot rot is then retired. Correct her, and tap that mark off in order to put it on the right hind.
- **Right:** The row stays, since it was on her form, and NOTES.md says that a correction doesn't change what was offered.
- **Seen:** The row goes at that tap, so the finding can't be put back without cancelling. Marking the new foot first avoids it.

### For the owner to decide
Each of these follows NOTES.md, and each was seen.

1. **Should "Hinds only" count as a whole check?** It can praise a change or blame a pen for feet that nobody looked at, and neither screen says so.
   - A pen's 30 cows are sound on 02-01, and 10 have foot rot on the left front on 06-01. A footbath is recorded on 07-01, and on 10-01 all are "Hinds only". The footbath gets "Fewer cases", with 10 of 30 before and 0 of 30 after.
   - A and B have 40 cows each, all sound on 06-01. On 10-01 A's are "Hinds only", and 12 of B's have foot rot on the left front. B gets a card: "12 of 40 (30%) against 0 of 40 (0%) in other pens".
2. **Should a foot be compared with the last examination that lifted it?** This is the open question in NOTES.md. Foot rot on the left front in June and December, with "Hinds only" between, is "First exam" and not lingering. So is a fresh case on a foot that was sound in June. The chute says "Sound on Oct 1, 2026", and shows no "Had" on the foot that was lame.
3. **Should adding a kind change the shares of past visits?** Cows 1 to 20 are in A until 11 to 20 go to B on 03-01. All are sound on 06-01, and four of A's have ulcers on 10-01, which is 40% under "Any problem". Adding a kind with a period of 300 days makes that 20%. The grid gives the new kind "0% 0/20", though nobody looked for it.
4. **Should the chute warn that a tag's cow left that very day?** Cow 7 is sold in the morning, and cow 8 is retagged 7. Her lingering ulcer is then saved on the sold cow, as new and in the sold cow's pen. The chute only says "In A. Sound on Jun 1, 2026."
5. **Should a retag have a date?** The owner has kept this rule once before. After cow 8 takes sold cow 7's tag, an import that lists her old moves under 7 gives them to the sold cow. That shifted the sold cow's ulcer from A to B, with no warning.

Two gaps that the owner has already accepted are as NOTES.md says: ten lame heifers at their first trim have a share of 0%, and a cow who's brought back has her old pen blamed for the time that she was away.
