# Notes

## Open questions
The brief is silent on these. Each says what the app does for now.

- **Can a job run over two weeks, or take half a day?** No. A quote is for whole crew days in one week, Monday to Sunday. Record a longer job as a quote for each week.
- **Do this week's free days run out as it goes by?** No, since the app doesn't know which weekdays a job takes. They count until Sunday ends, unless the owner lowers them.
- **What if the crew shrinks below what's booked?** The change is refused until a job is moved or canceled, so that a person chooses who waits.
- **Should an owner be warned before moving a finished job?** They aren't, though it can't be moved back, since nothing is moved into a week that's over.

## Rules that must always hold
### Who may see and do what
- A visitor sees only the sign-in form. Nobody gets an account unless an owner invites them.
- An estimator sees every week's load, and each quote's customer, job, week, days, expiry, estimator and answer, and when the customer was last chased or warned.
- Only a quote's estimator and the owners see its phone number, email address, price, notes and history.
- Only a quote's estimator or an owner can change it, log its answer or log a call about it.
- Only an owner can set crew days, change the settings, hand a quote to someone else or manage people.
- Nobody but an owner can change anyone's name.
- Nobody but an owner can change a finished job's terms, price or answer. A job is finished when it's booked and its week has ended, in the company's time zone.

### The work
- Two acceptances never book the same crew days: a week never has more days booked than it has.
- A week's booked days are exactly the days of its accepted quotes.
- Only a live quote can be accepted. A quote is live while it's unanswered and hasn't expired.
- An expired quote adds nothing to a week's possible load.
- A quote is suggested for chasing only if it's live, its week is thin and its whole job still fits.
- A customer is listed for a warning exactly when their quote is live, its week is planned, and it needs more days than that week has free.
- No quote is ever deleted, and its history is never rewritten. Each change to a quote adds to its history.
- Each change of price goes into the quote's history, with both prices and who made it.

## Other rules
- A crew day is one painter for one day.
- A week is thin while under 70% of its crew days are booked. It's overpromised if everyone saying yes would need more days than it has, and dangerously so above 125%. The owner can change both figures. A week can be thin and overpromised at once.
- A quote is good through its expiry date, in the company's time zone. It also expires when its week ends.
- A new time zone may turn the date back. Until midnight there, a quote that had just expired is live again. If Monday turns back into Sunday, last week's jobs aren't finished yet, the furthest week and its calls drop out, its quotes have no button for a yes, their edit form calls the week over, and their expiry can't be changed.
- A late yes is logged by first giving the quote a new expiry date. A late no can be logged as it is.
- A week whose crew days haven't been entered isn't the same as one with 0. Nothing can be booked in it, but it isn't called thin or overpromised, and nobody is chased or warned about it.
- Crew days and quotes can be entered for this week and the 51 after it. The outlook and the calls cover those weeks.
- Its estimator may change a booked job until it's finished, with no new yes. It can be moved or resized only to where it fits, and moving it to its own week changes nothing. Canceling or reopening it frees its days.
- A finished job's estimator can still add notes, and correct its phone, email and notes. An edit with any other part is refused whole.
- A finished job that's canceled or reopened can't be booked in that week again, and the page warns the owner first.
- An edit's line of history has the old and new value of each of these that it changed: customer, job, week, days, expiry date and price. It has none for the phone, email or notes, and lines that were saved without old values stay as they are.
- Calls are listed by week, and then by expiry. Several quotes may be chased for the same days, and each says whom its yes would squeeze out. It names up to five, biggest job first, and counts the rest.
- A warning suggests the nearest week that hasn't begun and has room, preferring one that the job wouldn't overpromise. Of two that are equally near, it suggests the later.
- A logged call stays listed, at the end. A chase is due again after three days. Either kind is due again if the quote's customer, week or days change, if it's reopened, or if it had expired and an edit makes it live. Any change to the customer's name counts, even of its spelling. Extending a quote that's still live doesn't make a call due, and nor does its week freeing up and filling again.
- A call that's being written up can still be logged if its week fills or empties meanwhile.
- Filling a run of weeks leaves those that are planned alone, unless the owner ticks Replace. If one week is refused, none is changed.
- An answer is refused if the quote's terms, price or status have changed since they were shown, or if its job has finished since.
- A phone number is a link only if it's clear what to dial, and within README.md's limit on digits. It may have a label before a colon, or a remark after a comma. Any other is shown as it was typed.
- Owners set everyone's name, on People, and two people may share one. A history shows each author's present name, but a "Handed to" line keeps the name from that day.
- There's no quota on an account's quotes or notes.
