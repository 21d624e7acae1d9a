# Which Pen Hurts Feet

This is a web app for a hoof trimmer and the dairy farmers that they visit. Hoof damage can take weeks to show, so the pen that a lame cow is in today may not be the one that hurt her. The app traces each new problem back to the pen where she lived some weeks earlier.

The trimmer records each cow at the chute, and sets a *look-back period* for each kind of problem. The farmer records moves between pens, by typing or ticking tags or importing a spreadsheet. The report then gives each pen's share of examined cows with a new problem, keeps lingering problems apart, and lists the cows with no known pen. It ranks the pens by the new cases found, less those expected at the whole farm's rate. A pen's own screen shows its trend, and whether a change such as new mats was followed by fewer cases.

A farm holds up to 20,000 cows, counting those who have left, 200,000 moves and 500 pens, each with up to 20 changes. SPEC.md is the owner's brief, and NOTES.md has the detailed rules.

## Trying it
The app is written in Stet. Start its server from this folder:

    ADMIN_EMAIL=you@example.com ADMIN_PASSWORD=a-long-password stet run

It saves its records in data/, and prints any mail that it would send, such as a farmer's invitation. An admin can do both the trimmer's work and the farmer's, so one account is enough to trace a problem.

1. Open http://127.0.0.1:8080, and sign in with that address and password.
2. Press "Add a farm", name it Willow Bank, and press "Add farm".
3. Type Yard under "New pen", and press "Add pen". Add a pen called Straw too.
4. Go to Moves, and press "Move cows". Type the tag 7, choose Yard and January 1, 2026, and press "Save move". Then move 7 to Straw on September 1, 2026.
5. Go to Visits, press "Start a visit", choose June 1, 2026, and press "Start". Type the tag 7, and press "Save as sound".
6. Start another visit, on October 1, 2026. Type the tag 7, press the left hind (LH) button in the row for Sole ulcer, and press "Save 1 problem".
7. Go to Report, and press "Sole ulcer".

The report lists one pen:

| Pen back then | Found | Expected | Extra | New | Lingering | At first exam | Examined |
|-|-|-|-|-|-|-|-|
| Yard (Few cows) | 1 | 1.0 | 0.0 | 100% (1) | 0% (0) | 0 | 1 |

The ulcer is new, since that foot was sound in June. A sole ulcer looks back 70 days, so it points to Yard, where she was on July 23, although she lives in Straw now. Press "Yard" to see the case.

One cow is too few to single out a pen. For a whole herd, press "Add a sample farm" in place of step 2, which is offered while there are no farms.

## What's proved and what's only tested
`stet prove` checks the proofs, and `stet test --scripts` runs the tests, which need Node 22.15 or later and Chromium. The proofs take Stet's store and sign-in on trust, and don't rule out a panic. They stop at the server's reply, so **all that the page does and shows is only tested.**

### Who can see and change what
It's proved that a farm opens only for a trimmer or one of its own farmers, and that anyone else is refused as if it didn't exist. Whoever opens it reads only that farm's records. The proof doesn't cover the order of a list, ids, timing or email addresses, so tests also change one farm's data and check that a neighbor is sent nothing different.

It's proved that no request lets a farmer alter a visit or a finding, remove or retag an examined cow, change another farm, set a look-back period, or take a farm past a limit. Only a trimmer changes a farm or decides who its farmers are, and only an admin deletes one, which leaves every other farm as it was. That the limits also hold a trimmer's moves and pens, but never stop an examination, is only tested.

### What's saved
It's proved that the records always agree. Each belongs to a cow, a pen or a visit of its own farm, no cow is examined twice in a day or is moved or examined after she has left, and no date is after the server's today. Only "Bring her back", "Same cow" or deleting a farm takes away a leaving. "Same cow" is for trimmers alone, keeps the moves and examinations of both cows, and changes no other. Recording a change to a pen alters nothing else that's saved.

A few rules aren't proved, but are checked on every save. No two cows in a herd share a tag, no pen has two changes on one day, and only a trimmer sets someone else's name. Each examination has a foot lifted, and no problem on a foot that wasn't.

A server that refused everything would keep all of those rules too. That a fair request is accepted, is saved on the right cow and loses none of the farm's other records is only tested. So are which day is today in the furthest time zone, reading an import, which cow a tag means, which cows "Same cow" offers, and which kinds an examination is saved as having looked for.

### The report and a pen's screen
These are proved of what the server sends to those two screens. The visits, a cow's screen and the spreadsheet use the same tracing, but what they send is only tested.

- The figures come from all of the farm's records and no others, for just the chosen visits and kinds, each by its current look-back period.
- A problem is new just when her previous examination looked for that kind, lifted that foot and didn't find it there. It's lingering just when that examination did find it, and otherwise it's "First exam".
- A cow is placed in the pen of her last move on or before the look-back date. If there's no such move, she's listed as having no known pen, and no pen is blamed. A pen's screen has just the cases that point to it.
- Each share, and each point of a trend, counts just the cows who were placed there, once each.
- Pens are compared by *checks*, which are the examinations that could have found a new case. No pen is singled out unless it and the other pens each have checks of at least 10 cows, at least 3 cows had a new case there, and its rate is higher than theirs. That a clearly worse pen does get singled out is only tested.
- The arithmetic of Found, Expected and Extra is right, and the pens are ranked by Extra, with those of few cows or no checks last. That it's given the right pen's checks, with none counted twice, is only tested.
- A change to a pen is never credited or blamed for a check that looks back to before it. It only gets "Fewer cases" or "More cases" if each side has checks of at least 10 cows and the rate went that way. That a clear difference gets one of those is only tested.

The tests for chance, the notes about "First exam", the trimmer's advice and the order of ties are only tested, and so is that no change is left out. The counts are also compared with a day-by-day model, and with herds that were worked out by hand.

### The page, and large farms
The tests drive the real page against the real server, through lost replies, reloads and forms that are left open for days, and they follow the example above. Some measure the chute and the report on a phone's screen, in Chromium. Catching up with today's date after a device has slept isn't tested. The scripts in test/ take the built server to a farm's limits, with 40,000 examinations.

## Known limits
- **"Hinds only" and trimming more often can each flatter a pen or a change.** A check counts the same however many feet were lifted, and however long it is since her previous examination.
- Adding a kind can change past shares under "Any problem", since its look-back date may put a cow in another pen.
- The chute doesn't say that a tag's cow left that day, or which feet weren't lifted last time. "Same cow" doesn't join two tags.
- With an eighth kind or a shorter phone, Save covers part of a row at the chute until the trimmer scrolls.
- In a correction, a retired kind's row goes when its only mark is tapped off, so mark the right foot first.
- An import has to be UTF-8, with no stray quote. A list of cows to move stays on the screen where it was begun.
- At 10 rows per page, a table that shrinks to between 11 and 25 rows loses its page buttons.
- A trend has no years, and opens at its oldest visit on a phone. A long pen name can push "Correct" off a phone's screen.
- A disabled admin's invitations still work, until they're deleted on People.
- A query about a large farm can take well over a second. One took 6 s, with 100,000 examinations and 20 kinds.

## Finding your way
src/state.stet has the data and its rules, and src/access.stet says who may see what. src/history.stet and src/tracing.stet do the tracing, share/checks.stet says what stands out, and src/records.stet defines "just what's saved" for the claims. The other files in src/ export what the screens in site/src/ call, and share/ has what both sides use.

The page uses Stet's data table, dialogs, toasts, uploads, icons, Autosave and MultiSelect. The table drops its ticks at each search, so site/src/ticks.stet keeps them. The page leaves these:
- **Combobox,** for the tag at the chute, since its list would cover the buttons for the feet. A line under the field says which cow it is instead.
- **Tabs,** since a farm's sections are screens with addresses, and the choice of problem has to wrap on a phone.
- **Zoomable,** since a cow's timeline is one year at most, and fits the screen.

## Putting it online
Stet's pages are experimental, and `stet doc KNOWN.pages` lists their known bugs.

For a hosting service, run `stet release --verify --target x86_64-linux-gnu` and then `stet deploy docker`, which adds a Dockerfile and out/backup. Ship everything in out/, and give it these settings. `stet doc DEPLOY BACKUPS` has the rest.
- HOST=0.0.0.0 serves other machines, and PORT is 8080 by default. HOSTS lists the names that people call it by, separated by commas, such as hooves.example.com or a router's nas.lan or nas.fritz.box. The server refuses any other, apart from an address or a local name such as localhost.
- STET_BEHIND_PROXY=https says that a proxy in front of it handles TLS. With no proxy, as on a local network, set it to `none`. Passwords and cookies then travel unencrypted.
- DATA is the folder that it saves in, which has to be on a disk that lasts. After the first start, set DATA_THERE=1, so that it won't start empty if that disk is missing. Back it up with `out/backup --from FOLDER --to NEW_FOLDER`, and never with cp.
- ADMIN_EMAIL and ADMIN_PASSWORD add an admin. Use an address that's yours, since its mail can reset the password. If no admin can sign in, a new address adds another. Admins can demote or disable each other.
- SMTP is the mail relay's HOST:PORT, and SMTP_LOGIN is user:password@HOST if it needs a login. MAIL_FROM is the sender's address, and SITE_URL is where a mail's links lead.

Deleting a farm that's at its limits takes about three seconds, during which other changes wait. A request about such a farm may use up to 1 GiB (src/routes.stet).

An earlier release won't start on data that has a pen's changes in it, or a foot that wasn't lifted, so take a backup before you upgrade.

An earlier build let a visit be moved to a day after one of its cows had left. This one won't start on data where that was done, and its log names the row. Correct that visit's date in the earlier build first (`stet doc STORE-RULES.invariants`).
