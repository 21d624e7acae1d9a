# Which Pen Hurts Feet

A hoof trimmer's portal that traces new hoof problems back to the pens where a farm's cows were living some weeks earlier.

- **The trimmer** records each cow at the chute, with one tap for each problem on each foot, and sets how long each kind of problem takes to show.
- **The farmer** records moves between pens, by typing, pasting or ticking tags, or by importing a spreadsheet.
- **The report** gives each pen's share of examined cows with new problems, keeps lingering ones apart, names the pens that stand out, and lists the cows with no known pen. Each pen has a trend, and each cow a timeline.

SPEC.md is the brief. NOTES.md has the rules, and the questions that the brief leaves open.

## Starting it
It's written in Stet. Its tests and `stet run --watch` need Node 22.15 or later.

    ADMIN_EMAIL=you@example.com ADMIN_PASSWORD=a-long-password stet run --watch

Open http://127.0.0.1:8081, sign in with those, and add a farm or the sample one. `stet run` prints the mail that it would send, such as a farmer's invitation. `stet prove` and `stet test --scripts` check everything below.

## What's proved
For every change that the server can make:
- A farmer can't add, change or delete a visit or a finding, or remove or retag an examined cow.
- A farmer can only change the pens, cows and moves of a farm that they're on.
- Only a trimmer sets a look-back period, changes a farm or decides who its farmers are, and only an admin deletes one.

For reading:
- Examinations and moves are private rows, which code can only open for a trimmer or one of that farm's farmers, or to check that a move's pen exists. Their keys and indexes, which have ids and the days of moves, aren't covered. Nor are the other tables, so it's only tested that no reply gives away anything of another farm.

For the functions that work out a report, given a cow's records in any order:
- A problem is new just when her previous examination didn't find it on that foot, and lingering just when it did.
- She's placed in the pen of her last move on or before the look-back date, and in no pen if there's no such move.
- Each examination that's covered is traced for each kind of problem. A pen's counts of examined, new and lingering cows are of just the cows traced to it, each counted once, and a percentage is rounded to the nearest.
- No pen is singled out with under 10 cows or 3 new cases, or unless its share is higher than the other pens'.

## What's checked on every change
No visit or move is in the future, and every record has its cow and its pen or visit. A change that would break one of those isn't saved.

## What's only tested
Loading a herd's records, telling which cow a tag means, choosing the visits and kinds that a report covers, the list of cows with no known pen, the test for chance, importing and downloading, and all that the page shows. The counts are compared with a day-by-day model (src/tracing.tests), and the screens with a herd that was worked out by hand (src/report.tests). test/big_herd.mjs runs 2,000 cows through the built server.

## Finding your way
src/state.stet has the data and its rules, and src/access.stet says who may see what. src/history.stet and src/tracing.stet do the tracing. The other files in src/ export what the screens in site/src/ call, and share/ has what both sides use.

The page uses Stet's data table, dialogs, toasts, uploads, icons and MultiSelect. It leaves these:
- **Combobox,** for the tag at the chute, since its list would cover the buttons for the feet. A line under the field says which cow it is instead.
- **Tabs,** since a farm's sections are screens with addresses, and the choice of problem has to wrap on a phone.
- **Zoomable,** since a cow's timeline is one year at most, and fits the screen.

## Putting it online
Stet's pages are experimental, and `stet doc KNOWN.pages` lists their known bugs.

For a hosting service, run `stet release --verify --target x86_64-linux-gnu` and then `stet deploy docker`, which adds a Dockerfile and out/backup. Ship everything in out/, and give it these settings. `stet doc DEPLOY BACKUPS` has the rest.
- HOST=0.0.0.0 serves other machines, and PORT is 8080 by default. HOSTS lists the names that people call it by, separated by commas, such as hooves.example.com or a router's nas.lan or nas.fritz.box. The server refuses any other, apart from an address or a local name such as localhost.
- STET_BEHIND_PROXY=https says that a proxy in front of it handles TLS. With no proxy, as on a local network, set it to `none`. Passwords and cookies then travel unencrypted.
- DATA is the folder that it saves in, which has to be on a disk that lasts. After the first start, set DATA_THERE=1, so that it won't start empty if that disk is missing. Back it up with `out/backup --from FOLDER --to NEW_FOLDER`, and never with cp.
- ADMIN_EMAIL and ADMIN_PASSWORD add an admin. Use an address that's yours, since its mail can reset the password. If no admin can sign in, a new address adds another. Admins can demote or disable each other.
- SMTP is the mail relay's HOST:PORT, and SMTP_LOGIN is user:password@HOST if it needs a login. MAIL_FROM is the sender's address, and SITE_URL is where a mail's links lead.
