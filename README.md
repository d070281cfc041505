# If Everyone Says Yes

A quote tracker for one painting company. The owner enters each week's crew days, and estimators record quotes and log the answers. A job may run for up to six weeks, with its own days in each. The outlook shows what's booked, and what each week would need if every live quote were accepted. Beside the days it shows what that work is worth, which for an estimator counts only their own jobs, since prices are private. Calls lists the customers to chase in thin weeks, and those to warn because their job no longer fits, with another first week to offer them. NOTES.md has the rules.

A phone link dials only what comes before the first comma, less any label before a colon there, so **the number to dial has to come first,** as in "Cell: 555 0100, after 5". If that isn't a number of up to 12 digits, or 15 after a plus sign, the whole is plain text. A label has fewer digits than its number, and a time's colon doesn't end one, so "555 0100 ext: 12" and "555 0100 5:30" are plain text too.

    ADMIN_EMAIL=you@example.com ADMIN_PASSWORD=a-long-password stet run --watch

Open http://127.0.0.1:8081 and sign in with those, as the owner. Then choose your time zone, fill in the crew days and invite your estimators. `stet run` prints the invitations that it would mail. With no settings the server still starts, but nobody can sign in until there's an owner. Running and testing need Node 22.15 or later, and one test needs Python 3.9.

src/ is the server, site/ is the page, and share/ is what both use. Start reading at src/state.stet, src/rules.stet and share/load.stet. To check a change, run `stet prove --thorough` and `stet test --thorough --scripts`.

## What's proved
The proofs cover the server, and the sums that it shares with the page. **Everything that the page does itself is only tested,** such as adding up the 13 weeks or the ticked quotes, and writing an amount. The proofs take on trust Stet's store, who is calling and the company's date, and say nothing of a call that panics.

A quote is *live* while it's unanswered and hasn't expired. Its *terms* are its customer, job, weeks, days and expiry date. Its *details* are its phone, email, price and notes.

**Every change to the saved data** keeps these rules, including any kind of change that's added later (src/rules.stet):
- A week's booked days are exactly the days that accepted quotes have in it, so a job is booked in all of its weeks or in none. That they never exceed its crew days is checked on every write. Together, those mean that two acceptances can't book the same days.
- Only a live quote can be accepted.
- Only a quote's estimator or an owner can change it. Only an owner can hand it over, or change crew days, settings or anyone's name.
- Only an owner can change the terms, price or answer of a booked job whose last week has ended.
- Only an owner can change the days that are booked in an ended week, so nobody else can move, cancel or reopen a job once its first week is over.
- Nobody can put a job into an ended week where it has no days.
- No quote is deleted, and no line of history is changed or removed. Each change to a quote adds a line.
- Each change of price adds a line with the old price, the new one and who made it. What other lines say is only tested.
- A logged call is cleared when its quote gets a new customer or new days in any week, or is made live again. That other edits keep it is only tested.

Those rules say what can't happen. That an allowed change is taken, and saved as it was asked for, is proved only for a yes.

One more rule is checked on every write, and isn't proved: the saved sender of each open invitation is an owner who can sign in. That the sender is saved, and that withdrawing an invitation ends its link, are only tested.

**Editing a quote** (src/quotes.stet):
- An edit that says its days weren't touched leaves the job's first week and days as they are. That the form says so, and follows someone else's days, is only tested.

**Logging an answer** (src/answers.stet):
- An answer is sent with the version of the quote that it's for. It's refused if the terms or the answer have changed since, if the price is different, or if the job is booked and another of its weeks has ended.
- Otherwise, a yes from its estimator or an owner is taken exactly when the quote is live, and each of its weeks is planned and has room.
- An answer that's taken is saved, and changes no other quote.

**The outlook and each week** (src/outlook.stet and src/quote_list.stet):
- The outlook has this week and the next 51, in order, with their saved crew days and booked days.
- A week's quoted days are the days that live quotes have in it, so a quote that's expired or answered adds nothing.
- A week lists every quote that has days in it, once, and no other.
- A quote on its own page, in a week or in a call comes with its saved terms, and the right status for the day. Its estimator's name, what its details say, and the searchable list of quotes are only tested.

**A week's verdict,** whatever the owner's settings (share/load.stet):
- A planned week is safe exactly when its crew days cover its booked and quoted days. That's about this week alone: a job in a safe week may still not fit its other weeks.
- It's dangerous exactly when those days come to more than the owner's percentage of its crew days. Between the two, it's overpromised. An unplanned week has no verdict.
- More work or less crew never gives a week a better verdict.

**Calls** (src/follow_ups_spec.stet). These go by the outlook's 52 weeks, and take any later week for unplanned.
- The list to chase has exactly the live quotes that fit in all of their weeks, at least one of which is thin. So any one of them can be booked.
- The list to warn has exactly the live quotes that don't fit one of their planned weeks. Each names just those weeks, with the days needed and free.
- No quote is listed twice. Calls come by first week and then by expiry, with those that are done last.
- A logged warning counts as done, and a logged chase does for three days. Only a quote's latest call counts, so a customer who was warned and then chased can be due a second warning.
- A warning offers another first week whenever the whole job fits from one that hasn't begun. It prefers one where all of the job's weeks would be safe after the move, then the nearest, and then the later.
- A warning also knows exactly when the whole job fits from this week. So if the job would fit from some other week of the outlook, the warning has either that or a week to offer. The words that the page then uses are only tested.

**Money** (share/parts.stet and src/worth.stet):
- A job's price is split into a part for each week, and the parts add up to exactly the price. Each week but the last gets its days' share, rounded down to the cent. No part is negative, and a pause gets nothing.
- That's exact in cents. The page writes each figure just as it writes a price. So where prices are rounded to a whole unit, as in JPY, worth is too, and the weeks may not appear to add up.
- A week's booked worth is the sum of its parts of the accepted quotes, and its quoted worth is the same for the live ones. So a quote that's expired, declined or canceled adds nothing, and none counts as both.
- Those sums, and the count of jobs with no price, cover an estimator's own jobs, or all jobs for an owner. That relies on every quote being saved with its details, which is only tested.

**Privacy** (src/access.stet and src/privacy.stet):
- A quote's details and history can be opened only for its estimator or an owner. Anyone else is sent an empty history, and calls with no details.
- Changing them makes no difference to what anyone else is sent for a quote, the list of quotes, a week, or the outlook's days and money.
- That nothing else gives them away, such as the order of calls or the reason that a change is refused, is only tested. Nothing checks how long a reply takes.

## What's only tested
Besides what's named above: the accounts, the default settings, working out the company's date, whom a chase would squeeze out, that a history is sent whole to those who may see it, which week a refusal names, and that a job ends within the 52 weeks. The page's part includes its phone links, its warnings to an owner, and sending an answer with the version that it showed.

src/model.tests compares the server with a plain model over random steps, including each person's view of what the weeks are worth. An owner and two estimators quote jobs of up to three weeks, edit, answer, log calls, take offered weeks, hand over, rename people, set and fill crew days and change the settings, while days pass and the server restarts. Of its six weeks, one starts unplanned and two stay so. Other tests read back the figures, lists and bars, and try changes that come at once, screens that are out of date, lost replies, crashes, midnight, strangers, and whether a colleague can infer a price, a contact or a note. Random steps also try what owners can do to accounts and invitations, and to a job whose form is open. src/upgrade.tests opens data in fixtures/, which was saved by the last release with one-week jobs, and by the last that didn't save who sent an invitation. test/crowded_week.py puts 2,000 of the largest quotes, at the largest price, in the same six weeks of the built server. Each race is tried in only about ten orders.

## Stet's parts
The page uses the starter's look, data_table, dialog, toasts, tabs, menus, tooltips, combobox and icons. The outlook's weeks are a chart, which Stet has no part for. data_table's grid was left out, since a form in each row shows a refusal beside its week, and catches another owner's edit. So were shortcuts, since estimators mostly work from a phone.

## Putting it online
Stet's pages are experimental, and `stet doc KNOWN.pages` lists their known bugs.

For a hosting service, run `stet release --verify --target x86_64-linux-gnu` and then `stet deploy docker`, which adds a Dockerfile and out/backup. Ship everything in out/, and give it these settings. `stet doc DEPLOY BACKUPS` has the rest.
- HOST=0.0.0.0 serves other machines, and PORT is 8080 by default. HOSTS lists the names that people call it by, separated by commas, such as notes.example.com or a router's nas.lan or nas.fritz.box. The server refuses any other, apart from an address or a local name such as localhost.
- STET_BEHIND_PROXY=https says that a proxy in front of it handles TLS. With no proxy, as on a local network, set it to `none`. Passwords and cookies then travel unencrypted.
- DATA is the folder that it saves in, which has to be on a disk that lasts. After the first start, set DATA_THERE=1, so that it won't start empty if that disk is missing. Back it up with `out/backup --from FOLDER --to NEW_FOLDER`, and never with cp. Do that before an upgrade too, since an earlier release may refuse what a later one has saved.
- ADMIN_EMAIL and ADMIN_PASSWORD add an owner. Owners can demote or disable each other, which withdraws the invitations that they sent. Use an address that's yours, since its mail can reset the password. If no owner can sign in, a new address adds another.
- SMTP is the mail relay's HOST:PORT, and SMTP_LOGIN is user:password@HOST if it needs a login. MAIL_FROM is the sender's address, and SITE_URL is where a mail's links lead.
