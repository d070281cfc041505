# If Everyone Says Yes

A quote tracker for one painting company. The owner enters each week's crew days, and estimators record quotes and log the answers. A job may run for up to six weeks, with its own days in each. The outlook shows what's booked, and what each week would need if every live quote were accepted. Beside the days it shows what that work is worth, which for an estimator counts only their own jobs, since prices are private. Calls lists the customers to chase in thin weeks, and those to warn because their job no longer fits, with another first week to offer them. A phone number is a link, unless it's unclear what to dial, or that would be more than 12 digits, or more than 15 after a plus sign. NOTES.md has the rules and the open questions.

    ADMIN_EMAIL=you@example.com ADMIN_PASSWORD=a-long-password stet run --watch

Open http://127.0.0.1:8081 and sign in with those, as the owner. Then choose your time zone, fill in the crew days and invite your estimators. `stet run` prints the invitations that it would mail. With no settings the server still starts, but nobody can sign in until there's an owner. Running and testing need Node 22.15 or later, and one test needs Python 3.9.

src/ is the server, site/ is the page, and share/ is what both use. Start reading at src/state.stet, src/rules.stet and share/load.stet. To check a change, run `stet prove --thorough` and `stet test --thorough --scripts`.

## What's proved
**Of the saved data,** for every mutation, including any that's added later (src/rules.stet):
- A week's booked days are exactly its shares of the accepted quotes, so a job is booked in all of its weeks or in none. That they never exceed its crew days is a condition on the saved row, which is checked on every write. Together, those mean that two acceptances can't book the same days.
- Only a live quote can be accepted.
- Only a quote's estimator or an owner can change it, and only an owner can hand it over, or change crew days, settings or anyone's name.
- Only an owner can change the terms, price or answer of a booked job whose last week has ended. That an owner can, and that its estimator can still correct the rest, is only tested.
- Only an owner can change the days that a job has booked in an ended week, so nobody else can move, cancel or reopen one that's under way. That its estimator can change the rest is only tested.
- Nobody can put a job into an ended week where it has no days.
- No quote is deleted, and no line of history is changed or removed. Each change to a quote adds a line.
- Each change of price adds a line with the old price, the new one and the account that made it. What other lines say, the old and new terms, and how a line is shown are only tested.
- A quote that gets a new customer or new days in any week, or is changed so that it's live again, has no call logged for it. That other edits leave a call done is only tested.

**Of logging an answer** (src/answers.stet):
- It's refused if the quote's terms or status have changed since the version that's sent with it, its price is different, or it's booked and a week of its run has ended since. That the page sends the version and price that it showed is only tested. If they're current, a yes from its estimator or an owner is taken exactly when the quote is live, and each of its weeks is planned and has room for its share. When the other answers are taken is only tested.
- An answer that's taken is saved, and changes no other quote.

**Of what the server sends,** compared with the saved rows (src/quote_list.stet, src/outlook.stet and src/follow_ups_spec.stet):
- A quote that's sent alone, in a week or in a call has its saved terms, standing and revision, and a week has, once each, just the quotes with days in it. Whose it is, what its details say, and the searchable list are only tested.
- The outlook has this week and the next 51, in order, with their saved crew days and booked days. A week's quoted days are its shares of all the live quotes, so one that's expired or answered adds nothing to any week.
- The list to chase has exactly the live quotes that fit in every one of their weeks, and have a thin one. The list to warn has exactly the live quotes that don't fit one of their planned weeks, and each comes with just those weeks, their loads and the days needed. So there's room to book any one quote that's chased, and none that's warned. That nobody is missed is proved for those 52 weeks. NOTES.md has the one way for a live quote to reach beyond them, and calls then take that week for unplanned.
- Nobody is listed twice. Calls come by first week and then by expiry, with those that are done last. A logged warning stays done, and a chase for three days.
- A warning offers a first week whenever the same pattern fits within those 52 from one that hasn't begun, and never the one that's already wanted. If it can, it offers one where all of the job's weeks stay safe once it has left its old ones, then the nearest, and then the later.

**Of the money** (share/parts.stet and src/worth.stet):
- A job's parts add up to exactly its price, whatever the price. None is negative, a pause gets nothing, and each week but the last gets its days' share, rounded down to the cent.
- In what the server sends for the outlook and for a week, the booked worth is that week's parts of the accepted quotes, and the quoted worth is its parts of the live ones. So a quote that's expired, declined or canceled adds nothing, and none counts as both. Those sums, and the counts of jobs with a price and without one, cover just the jobs whose details the reader may open. That every quote has its details saved, so that an owner's figures miss none, is only tested.
- The page adds up the 13 weeks and the ticked quotes, and chooses which figures to leave out. Those are only tested.

**Of a week's verdict,** whatever the owner's settings (share/load.stet):
- A planned week is safe exactly when everyone can say yes. It's dangerous exactly when that would take more than the owner's percentage of its crew days, and otherwise it's overpromised. An unplanned week is none of those.
- More work or less crew never makes a week look better. That the page passes in the right week and settings, and shows the verdict, is only tested.

**Of what's private** (src/access.stet and src/privacy.stet):
- A quote's details and history can be opened only for its estimator or an owner. The store's rules also read them, to check a change, and send nothing.
- For anyone else, changing them makes no difference to the replies for a quote, the list of quotes, the outlook, a week or what the weeks are worth, even in their order or a refusal. The history that they're sent is empty, and their lists of calls leave out its details. That nothing else gives those away, such as a mutation's refusal, is only tested. Nothing checks how long a reply takes.

The proofs are about calls that don't panic. They take Stet's store on trust, and its word for who is calling. They also take the company's date as given, and working that out is only tested.

## What's only tested
Besides what's named above: all of the page, including its phone links and its warnings to an owner, the accounts, the default settings, whom a chase would squeeze out, that a history is sent whole to those who may see it, which week a refusal names, that a job ends within the 52 weeks, and that each mutation other than an answer takes a valid request and saves what it asked for.

src/model.tests compares the server with a plain model over random steps, including each person's view of what the weeks are worth. An owner and two estimators quote jobs of up to three weeks, edit, answer, log calls, take offered weeks, hand over, rename people, set and fill crew days and change the settings, while days pass and the server restarts. Of its six weeks, one starts unplanned and two stay so. Other tests read back the figures, lists and bars, and try changes that come at once, screens that are out of date, lost replies, crashes, midnight, strangers, and whether a colleague can infer a price, a contact or a note. src/upgrade.tests opens data in fixtures/, which the last release with one-week jobs saved. test/crowded_week.py puts 2,000 of the largest quotes, at the largest price, in the same six weeks of the built server. Each race is tried in only about ten orders.

## Stet's parts
The page uses the starter's look, data_table, dialog, toasts, tabs, menus, tooltips, combobox and icons. The outlook's weeks are a chart, which Stet has no part for. data_table's grid was left out, since a form in each row shows a refusal beside its week, and catches another owner's edit. So were shortcuts, since estimators mostly work from a phone.

## Putting it online
Stet's pages are experimental, and `stet doc KNOWN.pages` lists their known bugs.

For a hosting service, run `stet release --verify --target x86_64-linux-gnu` and then `stet deploy docker`, which adds a Dockerfile and out/backup. Ship everything in out/, and give it these settings. `stet doc DEPLOY BACKUPS` has the rest.
- HOST=0.0.0.0 serves other machines, and PORT is 8080 by default. HOSTS lists the names that people call it by, separated by commas, such as notes.example.com or a router's nas.lan or nas.fritz.box. The server refuses any other, apart from an address or a local name such as localhost.
- STET_BEHIND_PROXY=https says that a proxy in front of it handles TLS. With no proxy, as on a local network, set it to `none`. Passwords and cookies then travel unencrypted.
- DATA is the folder that it saves in, which has to be on a disk that lasts. After the first start, set DATA_THERE=1, so that it won't start empty if that disk is missing. Back it up with `out/backup --from FOLDER --to NEW_FOLDER`, and never with cp. Do that before an upgrade too, since an earlier release may refuse what a later one has saved.
- ADMIN_EMAIL and ADMIN_PASSWORD add an owner. Owners can demote or disable each other. Use an address that's yours, since its mail can reset the password. If no owner can sign in, a new address adds another.
- SMTP is the mail relay's HOST:PORT, and SMTP_LOGIN is user:password@HOST if it needs a login. MAIL_FROM is the sender's address, and SITE_URL is where a mail's links lead.
