# If Everyone Says Yes

This is a quote tracker for one painting company. The owner enters each week's crew days, and estimators record quotes and log the answers. A job may run for up to six weeks. The outlook shows what's booked, what each week would need if everyone said yes, and what that work is worth. Calls lists the customers to chase in thin weeks, and those to warn because their job no longer fits. NOTES.md has the rules.

## Try it
You need Stet, and Node 22.15 or later. Start the server from this folder:

    ADMIN_EMAIL=you@example.com ADMIN_PASSWORD=a-long-password stet run --watch

1. Open http://127.0.0.1:8081, and sign in with that address and password. You're the owner.
2. Open **Crew days**, type 10 in "Crew days a week", and press **Fill weeks**.
3. Open **Quotes**, and press **New quote**. Type Abbot as the customer and Porch as the job, choose next week, type 6 in "Crew days needed", and press **Record quote**.
4. In the same way, record Baker's Hall for 7 days in that week.
5. Open **Outlook**. Next week reads "0 of 10 booked, 13 quoted", and is marked Dangerous.
6. Click Abbot under "To chase", and press **They said yes**.
7. Open **Calls**. Baker is listed under Warn, because the job needs 7 days and the week has 4 free. The card offers the week after.

The server saves all this in data/. For a real company, also choose your time zone in Settings and invite your estimators in People, which are both in the menu under your name. `stet run` prints the invitations that it would mail.

## Phone links and money
A phone is shown as it was typed. Its link dials only what comes before the first comma, less any label before a colon there, so **the number to dial has to come first,** as in "Cell: 555 0100, after 5". If that isn't a number of up to 12 digits, or 15 after a plus sign, the whole is plain text. A label has fewer digits than its number, and a time's colon doesn't end one, so "555 0100 ext: 12" and "555 0100 5:30" are plain text too.

Prices are private, so an estimator's figures count only their own jobs. A week's worth is exact in cents, but the page writes it just as it writes a price. So where prices are rounded to a whole unit, as in JPY, worth is too, and the weeks may not appear to add up.

## Working on it
The server is in src/, the page is in site/, and share/ has what both use. Start reading at src/state.stet, src/rules.stet and share/load.stet, and read AGENTS.md before you change anything. To check a change, run `stet prove --thorough` and then `stet test --thorough --scripts`, which also needs Python 3.9.

The page uses the starter's look, and Stet's data_table, dialog, toasts, tabs, menus, tooltips, combobox and icons. The outlook's weeks are a chart, which Stet has no part for. data_table's grid was left out, since a form in each row shows a refusal beside its week, and catches another owner's edit. So were shortcuts, since estimators mostly work from a phone.

## What's proved
The proofs cover the server, and the sums that it shares with the page. They take on trust Stet's store, who is calling and the company's date, and they say nothing of a call that panics. A quote is *live* while it's unanswered and hasn't expired.

**Every change to the saved data** keeps these rules, including any kind of change that's added later (src/rules.stet):
- A week's booked days are exactly the days that accepted quotes have in it. That they never exceed its crew days is checked on every write, so two acceptances can't book the same days.
- Only a live quote can be accepted.
- Only a quote's estimator or an owner can change it. Only an owner can hand it over, or change crew days, settings or anyone's name.
- Only an owner can change a finished job's terms, price or answer, or the days booked in an ended week. Nobody can put a job into an ended week where it has no days.
- No quote is deleted, and no history is rewritten. Each change to a quote adds a line, and a new price's line has both prices and its author.
- A logged call is cleared when its quote gets a new customer or new days, or is made live again.

These are proved too:
- **Answers.** An answer is refused if the quote's terms, price or status have changed since it was shown, or another of its booked weeks has ended. Otherwise, a yes from its estimator or an owner is saved exactly when the quote is live, and each of its weeks is planned and has room.
- **Edits.** An edit that says its days weren't touched leaves the job's first week and days as they are.
- **The outlook.** It has this week and the next 51, and only live quotes add to their quoted days. A week lists just the quotes that have days in it. A planned week is safe exactly when its crew days cover its booked and quoted days, and dangerous exactly when those pass the owner's percentage.
- **Calls.** Going by the outlook's weeks, the list to chase has exactly the live quotes that fit in all of their weeks, at least one of which is thin. The list to warn has exactly those that don't fit one of their planned weeks. Each list is in order, and has nobody twice. A warning offers another first week whenever the whole job fits from one that hasn't begun, and chooses it as NOTES.md says. If there's none, it knows whether the job fits from this week.
- **Money.** A job's parts add up to exactly its price. A week's booked and quoted worth are the sums of its parts of the accepted and the live quotes whose prices the reader may see.
- **Privacy.** A quote's phone, email, price, notes and history can be opened only for its estimator or an owner. Changing those makes no difference to what anyone else is sent for a quote, the list of quotes, a week, or the outlook's days and money.

## What's only tested
**Everything that the page does itself is only tested,** including its words and totals, its phone links, its warnings to an owner, and what its forms tell the server. So is whatever the server does that isn't listed above, such as these jobs:
- It takes an allowed change other than a yes, and saves it as it was asked for. That includes saving every quote with its details, keeping a logged call through other edits, and what the other lines of history say.
- It runs the accounts and the invitations. That each open invitation's saved sender is an owner who can sign in is checked on every write.
- It works out the company's date, searches and sorts the quotes, finds whom a chase would squeeze out, names the right week in a refusal, keeps a job within the 52 weeks, and tells the page what's locked.
- It gives nothing private away by the order of calls or the reason for a refusal. Nothing checks how long a reply takes.

Most tests are scenes, which run the real page against the real server. They include the example above, lost replies, crashes, midnight and changes that come at once, though each race is tried in only about ten or twenty orders. src/model.tests compares the server with a plain model over random steps, with jobs of up to three weeks. src/upgrade.tests opens data from two earlier releases, and test/crowded_week.py puts 2,000 of the largest quotes in the same six weeks.

## Putting it online
Stet's pages are experimental, so try each release in the browsers that your team uses.

For a hosting service, run `stet release --verify --target x86_64-linux-gnu` and then `stet deploy docker`, which adds a Dockerfile and out/backup. Ship everything in out/, and give it these settings.
- HOST=0.0.0.0 serves other machines, and PORT is 8080 by default. HOSTS lists the names that people call it by, separated by commas, such as notes.example.com or a router's nas.lan or nas.fritz.box. The server refuses any other, apart from an address or a local name such as localhost.
- STET_BEHIND_PROXY=https says that a proxy in front of it handles TLS. With no proxy, as on a local network, set it to `none`. Passwords and cookies then travel unencrypted.
- DATA is the folder that it saves in, which has to be on a disk that lasts. After the first start, set DATA_THERE=1, so that it won't start empty if that disk is missing. Back it up with `out/backup --from FOLDER --to NEW_FOLDER`, and never with cp. Do that before an upgrade too, since an earlier release may refuse what a later one has saved.
- ADMIN_EMAIL and ADMIN_PASSWORD add an owner. Owners can demote or disable each other, which withdraws the invitations that they sent. Use an address that's yours, since its mail can reset the password. If no owner can sign in, a new address adds another.
- SMTP is the mail relay's HOST:PORT, and SMTP_LOGIN is user:password@HOST if it needs a login. MAIL_FROM is the sender's address, and SITE_URL is where a mail's links lead.
