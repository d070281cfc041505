# If Everyone Says Yes

A quote tracker for one painting company. The owner enters each week's crew days, and estimators record quotes and log the answers. The outlook shows what's booked, and what each week would need if every live quote were accepted. Calls lists the customers to chase in thin weeks, and those to warn because their job no longer fits, with another week to offer them. NOTES.md has the rules and the open questions.

    ADMIN_EMAIL=you@example.com ADMIN_PASSWORD=a-long-password stet run --watch

Open http://127.0.0.1:8081 and sign in with those, as the owner. Then choose your time zone, fill in the crew days and invite your estimators. `stet run` prints the invitations that it would mail. With no settings the server still starts, but nobody can sign in until there's an owner. Running and testing need Node 22.15 or later.

src/ is the server, site/ is the page, and share/ is what both use. Start reading at src/state.stet, src/rules.stet and share/load.stet. To check a change, run `stet prove --thorough` and `stet test --thorough --scripts`.

## What's proved
These hold for every mutation, including any that's added later:
- A week's booked days are exactly the days of its accepted quotes. That they never exceed its crew days is a condition on the saved row, which is checked on every write. Together, those mean that two acceptances can't book the same days.
- Only a live quote can be accepted. Working out the company's date is only tested.
- Only a quote's estimator or an owner can change it, and only an owner can change crew days or settings.
- No quote is deleted, and no line of history is changed or removed. That changes add their lines is only tested.

These are proved of the functions that decide:
- An expired, declined or canceled quote adds nothing to a week's quoted days, and a live one adds all of its days. Finding a week's quotes is only tested.
- A quote is to be chased exactly when it's live, its week is thin and its whole job fits. Its customer is to be warned exactly when it's live and doesn't fit a planned week. So there's room to book any one quote that's chased, and none that's warned. Putting them on the lists is only tested.
- A week counts as safe only if everyone can say yes, and a week that's offered instead has room and hasn't begun.
- A quote's details and history can be opened only for its estimator or an owner. That each reply is made for the person who asked is only tested.

The proofs take Stet's store on trust.

## What's only tested
All of the page, the accounts, and the line between overpromised and dangerous. Tests read back the figures, lists and bars, and compare the server with a plain model over random steps. They also try answers that come at once, screens that are out of date, lost replies, crashes, midnight, strangers, and whether a colleague can infer a price.

## Stet's parts
The page uses the starter's look, data_table, dialog, toasts, tabs, menus, tooltips, combobox and icons. The outlook's weeks are a chart, which Stet has no part for. data_table's grid was left out, since a form in each row shows a refusal beside its week, and catches another owner's edit. So were shortcuts, since estimators mostly work from a phone.

## Putting it online
Stet's pages are experimental, and `stet doc KNOWN.pages` lists their known bugs.

For a hosting service, run `stet release --verify --target x86_64-linux-gnu` and then `stet deploy docker`, which adds a Dockerfile and out/backup. Ship everything in out/, and give it these settings. `stet doc DEPLOY BACKUPS` has the rest.
- HOST=0.0.0.0 serves other machines, and PORT is 8080 by default. HOSTS lists the names that people call it by, separated by commas, such as notes.example.com or a router's nas.lan or nas.fritz.box. The server refuses any other, apart from an address or a local name such as localhost.
- STET_BEHIND_PROXY=https says that a proxy in front of it handles TLS. With no proxy, as on a local network, set it to `none`. Passwords and cookies then travel unencrypted.
- DATA is the folder that it saves in, which has to be on a disk that lasts. After the first start, set DATA_THERE=1, so that it won't start empty if that disk is missing. Back it up with `out/backup --from FOLDER --to NEW_FOLDER`, and never with cp.
- ADMIN_EMAIL and ADMIN_PASSWORD add an owner. Owners can demote or disable each other. Use an address that's yours, since its mail can reset the password. If no owner can sign in, a new address adds another.
- SMTP is the mail relay's HOST:PORT, and SMTP_LOGIN is user:password@HOST if it needs a login. MAIL_FROM is the sender's address, and SITE_URL is where a mail's links lead.
