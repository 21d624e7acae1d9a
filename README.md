# Which Pen Hurts Feet

A hoof trimmer's portal that traces new hoof problems back to the pens where a farm's cows were living some weeks earlier.

- **The trimmer** records each cow at the chute, with one tap for each problem on each foot or for a foot that wasn't lifted, and sets how long each kind of problem takes to show. With "Same cow" they put right a cow who was wrongly said to have left.
- **The farmer** records moves between pens, by typing, pasting or ticking tags, or by importing a spreadsheet. They also record changes to a pen, such as new mats.
- **The report** ranks the pens by the new cases found in each, less those expected at the whole farm's rate, and names the pens that stand out. It also gives each pen's share of examined cows with new problems, keeps lingering ones apart, and lists the cows with no known pen. Each cow has a timeline.
- **A pen's screen** has its trend, and says whether each change to it was followed by fewer cases.

A farm holds up to **20,000 cows**, counting those who have left, **200,000 moves** and **500 pens**, each with up to **20 changes**. No limit stops a trimmer from recording or correcting an examination, even of a new cow.

SPEC.md is the brief, and NOTES.md has the rules.

## Starting it
It's written in Stet. Its tests and `stet run --watch` need Node 22.15 or later.

    ADMIN_EMAIL=you@example.com ADMIN_PASSWORD=a-long-password stet run --watch

Open http://127.0.0.1:8081, sign in with those, and add a farm or the sample one. `stet run` prints the mail that it would send, such as a farmer's invitation. `stet prove` and `stet test --scripts` check everything below, and some of the tests need Chromium.

## What's proved
The proofs take Stet's store and sign-in on trust. They don't rule out a panic, and they stop at the server's reply, so what the page shows is only tested.

### Saving
For every change that the server can make (src/state.stet and src/consistency.stet):
- A farmer can't add, change or delete a visit or a finding, or remove or retag an examined cow. Their moves still decide which pen a finding points to, and their "She has left" decides which cow a tag means.
- A farmer can only change the pens, cows and moves of a farm that they're on, and the changes to its pens.
- Only a trimmer sets a look-back period, changes a farm or decides who its farmers are, and only an admin deletes one. No kind of problem is removed.
- A farmer can't add a cow, a move or a pen that leaves a farm with more than its limit, and nobody can give a pen over 20 changes.
- No visit, move, leaving or change to a pen is given a date after today, by the server's clock. Which day that is in the furthest time zone is only tested.
- Only "Bring her back", "Same cow" or deleting a farm takes away a leaving or changes its date (src/herd.stet and src/main.stet). That "Bring her back" takes just the chosen cow's is only tested.
- No cow is moved or examined after she has left, whichever of those dates is changed.
- Every examination has a cow and a visit of its own farm, every move a cow and a pen, and every change a pen. A farm has one visit a day, so no cow is examined twice on one.

For three kinds of request:
- Erasing a farm removes all of its rows, and leaves every other farm's as they were (src/farm_rows.stet).
- Recording, correcting or removing a pen's change alters nothing else that's saved, so no finding, share or ranking (src/pen_changes.stet).
- Only a trimmer can use "Same cow" (src/same_cow.stet). It leaves one cow with the examinations and moves of both. The earlier leaving goes, the later cow's stays, and no other cow changes. If that leaving was the only record, no cow is left. Which two cows are offered is only tested.

A server that refused everything would keep all of those rules too. That a fair request is accepted, saves what was asked for on the right cow, and loses none of the farm's other records, is only tested.

### Who sees what
In src/access.stet and src/farm_rows.stet:
- A farm is opened only for a trimmer or one of its farmers. Anyone else gets the same refusal as for a farm that doesn't exist.
- Whoever opens it is given only that farm's records, and the names of its farmers and of those who recorded its moves. No count or refusal that they're given in reading those depends on another farm.
- The compiler stops any code but those two files and the rules from reading a table. Besides an opened farm, they give out a user's own name, the kinds of problem, and for a trimmer, anyone's name and farms. Nothing checks a function that's added to those files, so it needs a claim of its own.

That doesn't cover the order of a list, what a new id or a reply's timing gives away, or the accounts' email addresses.

### The report and a pen's screen
These are about those two screens (src/report.stet and src/pen_report.stet). The visits, the cow's screen and the spreadsheet use the same code for what's new and which pen it points to, but what they send is only tested.

**What's new.** An examination looked for the kinds that were on its form, and any that it has marked. That the form's kinds were saved correctly, or worked out correctly for an earlier release's examinations, is only tested.
- A problem is new just when her previous examination looked for that kind, lifted that foot and didn't find it there. It's lingering just when that examination did find it. Anything else is "First exam".
- For a cow whose feet were all lifted every time, "Not lifted" plays no part in what's new or what's a check.

**Which pen.**
- A report is worked out from all of the farm's saved cows, moves and examinations, and no others. It covers just the chosen visits and kinds, each kind by the look-back period that's set for it now.
- A cow is placed in the pen of her last move on or before the look-back date.
- She's listed as having no known pen just when one of her look-back dates has no such move. She's given the earliest of those dates, and just the cases that point to no pen. The list is as long as the count above it.
- A pen's screen is sent just the cases that point to that pen.

**Shares.**
- Each cow who was examined at a chosen visit is placed for every chosen kind, even one that wasn't looked for. Every pen that a cow is placed in is in the report.
- The counts of examined, new, lingering and first-exam cows are of just the cows placed there, each counted once. That goes for each pen, each point of its trend and the other pens beside it, the cows with no known pen, and the whole herd.
- The cows who "had their first exam" are just those whose earliest one was at a chosen visit.
- Under "Any problem", each point of a trend has every kind that's in use or was found that day, whichever visits were chosen.
- The functions that the page calls for a percentage, on a share or a card, round it to the nearest.

**Comparing pens.** A *check* is an examination that could have found a new case of a kind: both it and her previous one looked for that kind, and they lifted a foot in common. It's a *hit* if it found one.
- A pen's checks and hits are just those of the cows placed in it. A check with no known pen counts nowhere. That no examination is counted twice is only tested.
- No pen is singled out unless it and the other pens each have checks of at least 10 cows, at least 3 cows had a hit there, and it has more hits per check than they do. That a pen which is clearly worse does get singled out is only tested.
- The list goes by extra as shown, most first, with "Few cows" pens after the rest and those with no checks last.

**Found, expected and extra** (src/expected.stet). The arithmetic is proved. That it's given the right pen's checks, for just the chosen kinds and visits, is only tested.
- Expected is the pen's checks times the farm's rate, summed exactly over the kinds and rounded to the nearest tenth. Extra is its hits less that. It has no figures just when it has no checks.
- A pen with the same hits per check as the others, for each kind, has no extra.
- Before rounding, the pens' expected cases add up to those found, so long as their checks and hits add up to the farm's. That those do is only tested.

**Changes to a pen** (src/change_report.stet).
- They're that pen's own, newest first. Each row counts one kind, from all visits, by the look-back period that's set for it now.
- "After" has just the checks that look back to the change's day or later, but to before the next change. "Before" has just the earlier ones, back to the day of the previous change. So no change is credited or blamed for a check that looks back to before it.
- A row says "Too few cows" just when the pen's Before or After has checks of under 10 cows. It only says "Fewer cases" or "More cases" if the hits per check went that way, and at least 3 cows had a hit on the worse side. That a clear difference gets one of those is only tested.
- The "Fewer cases" and "More cases" rows come first.
- A row gives the day that examinations count from just when it's the latest change's and has no checks After. That day is one look-back period after the change.

## What's checked as it runs
Only a trimmer sets someone else's name, no two cows in a herd have one tag, and no pen has two changes on one day. A request that would break one of those isn't saved.

No examination has a problem on a foot that it says wasn't lifted, and each has at least one foot lifted. That's part of its type, so it's checked whenever one is made. The function that gives the trimmer the reason is proved to refuse just those two cases (src/examinations.stet).

The rules for changes are checked on each change as well as proved. Those about how records agree are also checked on the rows that a new release starts with.

## What's only tested
- **Reports:** the order of tied pens, of a change's other rows and of the other lists, which visit's advice is shown, the notes about kinds that weren't looked for and feet that weren't lifted, the tests for chance, that no change or row of one is left out, the day that a change with no rows counts from, the spreadsheet, and how the other queries put their replies together. The counts, the expected cases and each side of a change are also compared with a day-by-day model (src/tracing.tests), and the screens with herds that were worked out by hand (src/report.tests, src/worse_pen.tests and src/change_report.tests). No pen may stand out or have any extra in a generated herd whose pens are all equally bad.
- **Recording:** which cow a tag means as cows leave, return and are retagged, and reading an import. src/records.tests runs generated moves, examinations, leavings, joins and corrections on both the server and a plain list of cows, and then checks that the screens move and correct the cow that they show. src/leaving.tests takes away a sold cow's last move or examination, and reads her back from the screens.
- **What was looked for:** src/looked_for.tests adds, retires and restores kinds, and compares each case with the buttons that the form showed.
- **Feet that weren't lifted:** src/not_lifted.tests marks, corrects and refuses them at the chute and on the server, and reads them back from the screens and the spreadsheet.
- **Moving and searching:** src/ticks.tests ticks cows through generated searches, filters, sorts and pages, and checks that just those are moved. src/move_import.tests drops files together and in quick succession, and src/tag_search.tests searches for tags with and without their zeros.
- **Today's date:** src/today.tests leaves each form that has a date open past midnight. Catching up after a device has slept isn't tested.
- **The limits:** that they apply to a trimmer's moves and pens too, and never to an examination. test/full_farm.mjs takes a farm on the built server to all three with 40,000 examinations and 20 changes in every pen, runs its screens' queries, and deletes it.
- **Whole replies:** src/access.tests changes a farm's name, farmers, pens, their changes, cows, moves, visits, advice or findings, and fails if any route then sends a neighbor something different. It does the same for email addresses.
- **All that the page shows.** Tests in Chromium measure that the chute's foot buttons stay still, that they and Save are in view and apart at 390 by 844 px, and that the figures fit at 390 and 1200 px. test/big_herd.mjs also runs 2,000 cows through the built server, and sends it the largest arguments that a farmer can.

## Known limits
- **"Hinds only" and trimming more often can each flatter a pen or a change.** A check counts the same however many feet were lifted, and however long it is since her previous examination.
- Adding a kind can change past shares under "Any problem", since its look-back date may put a cow in another pen.
- The chute doesn't say that a tag's cow left that day, or which feet weren't lifted last time. "Same cow" doesn't join two tags.
- With an eighth kind or a shorter phone, Save covers part of a row at the chute until the trimmer scrolls.
- In a correction, a retired kind's row goes when its only mark is tapped off, so mark the right foot first.
- An import has to be UTF-8, with no stray quote. A list of cows to move stays on the screen where it was begun.
- At 10 rows per page, a table that shrinks to between 11 and 25 rows loses its page buttons.
- A trend has no years, and opens at its oldest visit on a phone. A long pen name can push "Correct" off a phone's screen.
- A disabled admin's invitations still work, until they're deleted on People.
- A query about a large farm can take well over a second. One took 6 s, with 100,000 examinations and 20 kinds.

## Finding your way
src/state.stet has the data and its rules, and src/access.stet says who may see what. src/history.stet and src/tracing.stet do the tracing, share/checks.stet says what stands out, and src/records.stet defines "just what's saved" for the claims. The other files in src/ export what the screens in site/src/ call, and share/ has what both sides use.

The page uses Stet's data table, dialogs, toasts, uploads, icons, Autosave and MultiSelect. The table drops its ticks at each search, so site/src/ticks.stet keeps them. The page leaves these:
- **Combobox,** for the tag at the chute, since its list would cover the buttons for the feet. A line under the field says which cow it is instead.
- **Tabs,** since a farm's sections are screens with addresses, and the choice of problem has to wrap on a phone.
- **Zoomable,** since a cow's timeline is one year at most, and fits the screen.

## Putting it online
Stet's pages are experimental, and `stet doc KNOWN.pages` lists their known bugs.

For a hosting service, run `stet release --verify --target x86_64-linux-gnu` and then `stet deploy docker`, which adds a Dockerfile and out/backup. Ship everything in out/, and give it these settings. `stet doc DEPLOY BACKUPS` has the rest.
- HOST=0.0.0.0 serves other machines, and PORT is 8080 by default. HOSTS lists the names that people call it by, separated by commas, such as hooves.example.com or a router's nas.lan or nas.fritz.box. The server refuses any other, apart from an address or a local name such as localhost.
- STET_BEHIND_PROXY=https says that a proxy in front of it handles TLS. With no proxy, as on a local network, set it to `none`. Passwords and cookies then travel unencrypted.
- DATA is the folder that it saves in, which has to be on a disk that lasts. After the first start, set DATA_THERE=1, so that it won't start empty if that disk is missing. Back it up with `out/backup --from FOLDER --to NEW_FOLDER`, and never with cp.
- ADMIN_EMAIL and ADMIN_PASSWORD add an admin. Use an address that's yours, since its mail can reset the password. If no admin can sign in, a new address adds another. Admins can demote or disable each other.
- SMTP is the mail relay's HOST:PORT, and SMTP_LOGIN is user:password@HOST if it needs a login. MAIL_FROM is the sender's address, and SITE_URL is where a mail's links lead.

Deleting a farm that's at its limits takes about three seconds, during which other changes wait. A request about such a farm may use up to 1 GiB (src/routes.stet).

An earlier release won't start on data that has a pen's changes in it, or a foot that wasn't lifted, so take a backup before you upgrade.

An earlier build let a visit be moved to a day after one of its cows had left. This one won't start on data where that was done, and its log names the row. Correct that visit's date in the earlier build first (`stet doc STORE-RULES.invariants`).
