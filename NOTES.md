# Notes

## Rules that must always hold
### Who may see and do what
- A visitor sees only the sign-in form. Nobody gets an account unless an owner invites them.
- No invitation gives an account once its sender has been disabled or demoted, apart from those that were sent before senders were saved.
- An estimator sees every week's load, and each quote's customer, job, weeks, days in each, expiry, estimator and answer, and when the customer was last chased or warned.
- Only a quote's estimator and the owners see its phone number, email address, price, notes and history. No figure or count that anyone else sees depends on its price, or on whether it has one.
- Only a quote's estimator or an owner can change it, log its answer or log a call about it.
- Only an owner can set crew days, change the settings, hand a quote to someone else or manage people.
- Nobody but an owner can change anyone's name.
- Nobody but an owner can change a finished job's terms, price or answer. A job is finished when it's booked and its last week has ended, in the company's time zone.
- Nobody but an owner can change the days that are booked in a week that has ended.

### The work
- Two acceptances never book the same crew days: a week never has more days booked than it has.
- A job is booked in all of its weeks or in none: a week's booked days are exactly its shares of the accepted quotes.
- Nobody can put a job into an ended week where it has no days.
- Saving a form whose days weren't touched never changes the job's days.
- Only a live quote can be accepted. A quote is live while it's unanswered and hasn't expired.
- An expired quote adds nothing to the possible load of any of its weeks.
- A quote is suggested for chasing only if it's live, one of its weeks is thin, and its whole job fits in every one of its weeks.
- A customer is listed for a warning exactly when their quote is live, and one of its planned weeks has fewer days free than its share.
- The page never says that no other week has room when the whole job fits from this week or a later one.
- No quote is ever deleted, and its history is never rewritten. Each change to a quote adds to its history.
- Each change of price goes into the quote's history, with both prices and who made it.

### The money
- A job's parts add up to exactly its price, whatever the price.
- A quote that's expired, declined or canceled adds nothing to any week's worth, and no job counts as both booked and quoted.

## Other rules
- A crew day is one painter for one day. Days are whole, and a week runs from Monday to Sunday.
- A job runs for up to six weeks in a row, with a share of 1 to 999 days in each. A middle week may have 0, for a pause, and then isn't one of the job's weeks. It has one price, expiry, answer and history.
- A week counts only its own share of a job, and its page shows that beside the total. Quotes lists a job once, and sorts by its first week and by its total.
- A job's price is spread over its weeks by their days. Each week's part is rounded down to the cent, and the last week takes what's left. A pause gets nothing. This goes by the job's present price and days, in ended and unplanned weeks too.
- A week's row on the outlook and its page show what its booked work and its live quotes are worth. The outlook's "Booked" and "If everyone says yes" give their worth for the 13 weeks on show. A figure is left out if no job with a price is behind it, and a price of 0 is a price.
- A week's page says how many of its booked jobs and live quotes have no price. If any has a price, it gives the week's worth with the booked work and the ticked quotes, which is 0 once the ticks leave nothing.
- An estimator's figures, and their count of jobs with no price, cover only their own jobs. They're marked as theirs if a colleague has a booked job or a live quote in those weeks.
- Money makes no difference to what fits, who's called or the order of calls.
- A job fits when each of its weeks is planned and has room for its share. A refusal names the earliest week that doesn't.
- This week's free days count until Sunday ends, unless the owner lowers them.
- A week's crew days can't be cut below what's booked, until a job is moved or canceled.
- A week is thin while under 70% of its crew days are booked. It's overpromised if everyone saying yes would need more days than it has, and dangerously so above 125%. The owner can change both figures. A week can be thin and overpromised at once.
- A quote is good through its expiry date, in the company's time zone. It also expires when its first week ends, and then needs a new first week to be renewed.
- A new time zone may turn the date back. Until midnight there, a quote that had just expired is live again. If Monday turns back into Sunday, last week hasn't ended yet, and the furthest week drops out. A quote with days in it isn't chased, isn't warned about that week, and has no button for a yes. If it starts there, its edit form calls the week over, and its expiry can't be changed.
- A late yes is logged by first giving the quote a new expiry date. A late no can be logged as it is.
- A week whose crew days haven't been entered isn't the same as one with 0. Nothing can be booked in it, but it isn't called thin or overpromised, and nobody is chased or warned about it.
- Crew days and quotes can be entered for this week and the 51 after it, and a job has to end within them. The outlook and the calls cover those weeks.
- Its estimator may change a booked job until it's finished, with no new yes. It can be moved or resized only to where it fits, with its own days counted as free. A move shifts the whole pattern, and moving it to its own first week changes nothing. Canceling or reopening it frees every week.
- A booked job is under way from the end of its first week until it's finished. Its estimator then can't move, cancel or reopen it, or change an ended week's days, and their page says so. They can change the rest, and add or drop later weeks, even if that finishes it.
- An owner can move a booked job to start in an ended week where it has days. A quote that isn't booked can't be moved to start in any ended week.
- A finished job's estimator can still add notes, and correct its phone, email and notes. An edit with any other part is refused whole.
- The page warns an owner before any change that takes a booked job out of an ended week, since it can't go back. Leaving it fewer days there needs no warning. If the week ended after the page was drawn, their press is stopped once.
- An open edit form follows someone else's whole change to the first week or the days, unless its own were edited. An estimator's ended weeks follow either way. A save is stopped once if both changed the days, or if someone else changed anything more after the typing began, and it asks about any part that both changed.
- An edit's line of history has the old and new value of each of these that it changed: customer, job, first week, days by week, expiry date and price. It has none for the phone, email or notes, and lines that were saved without old values stay as they are.
- Calls list a quote once, by its first week and then by expiry. Several quotes may be chased for the same days, and each says whom its yes would squeeze out: each live quote that fits now and then wouldn't, counted once. It names up to five, biggest total first and then in the order of calls, and counts the rest.
- Under the outlook's "To chase", a job of several weeks has just its total days, its first week and its estimator. Calls has each week.
- A warning names each planned week that lacks room, with the days needed and free. It and the quote's page offer the nearest first week that hasn't begun and where the same pattern fits, preferring one where none of its weeks would be overpromised once it has left its old ones. Of two that are equally near, they offer the later.
- With no week to offer, both say "The whole job would fit if it started this week." if that's so. This week still gets no Move button.
- A logged call stays listed, at the end. A chase is due again after three days. Either kind is due again if the quote's customer or first week changes, or its days in any week, if it's reopened, or if it had expired and an edit makes it live. Any change to the customer's name counts, even of its spelling. Extending a quote that's still live doesn't make a call due, and nor does its week freeing up and filling again.
- A call that's being written up can still be logged if its week fills or empties meanwhile.
- Filling a run of weeks leaves those that are planned alone, unless the owner ticks Replace. If one week is refused, none is changed.
- An answer is refused if the quote's terms, price or status have changed since they were shown, or if it's booked and a week of its run has ended since.
- A phone number is shown as it was typed, whether or not it's a link.
- An invitation belongs to whoever sent it last. Disabling or demoting an owner withdraws all of theirs that haven't been accepted, whatever their role, and People says how many, if any. Enabling or promoting them brings none back, but any owner can invite that address again. Accepted accounts stay, and so do invitations whose sender isn't known.
- Owners set everyone's name, on People, and two people may share one. A history shows each author's present name, but a "Handed to" line keeps the name from that day.
- There's no quota on an account's quotes or notes.
