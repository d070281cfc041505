# Notes

## Rules that must always hold
### Who may see and do what
- A visitor sees only the sign-in form. Nobody gets an account unless an owner invites them, and no invitation gives one once its sender has been disabled or demoted, apart from those that were sent before senders were saved.
- An estimator sees every week's load, and each quote's customer, job, weeks, days in each, expiry, estimator and answer, and when the customer was last chased or warned.
- Only a quote's estimator and the owners see its phone number, email address, price, notes and history. No figure or count that anyone else sees depends on its price, or on whether it has one.
- Only a quote's estimator or an owner can change it, log its answer or log a call about it.
- Only an owner can set crew days, change the settings, hand a quote to someone else, manage people or change anyone's name.
- Only an owner can change the days that are booked in an ended week, or a finished job's terms, price or answer. Nobody can put a job into an ended week where it has no days. A job is finished when it's booked and its last week has ended, in the company's time zone.

### The work
- Two acceptances never book the same crew days. A week's booked days are exactly its shares of the accepted quotes, and are never more than it has, so a job is booked in all of its weeks or in none.
- A quote is live while it's unanswered and hasn't expired. Only a live quote can be accepted, and an expired one adds nothing to the possible load of any of its weeks.
- A quote is suggested for chasing only if it's live, one of its weeks is thin, and its whole job fits in every one of its weeks.
- A customer is listed for a warning exactly when their quote is live, and one of its planned weeks has fewer days free than its share.
- The page never says that no other week has room when the whole job fits from this week or a later one.
- Saving a form whose days weren't touched never changes the job's days.
- No quote is ever deleted, and its history is never rewritten. Each change to a quote adds to its history, and a change of price is there with both prices and who made it.
- A job's parts add up to exactly its price, whatever the price. A quote that's expired, declined or canceled adds nothing to any week's worth, and no job counts as both booked and quoted.

## Other rules
### Weeks
- A crew day is one painter for one day, and days are whole. A week runs from Monday to Sunday, and its free days count until Sunday ends.
- Crew days and quotes can be entered for this week and the 51 after it, and a job has to end within them.
- A week whose crew days haven't been entered isn't the same as one with 0. Nothing can be booked in it, but it isn't called thin or overpromised, and nobody is chased or warned about it.
- A week's crew days can't be cut below what's booked. Filling a run of weeks leaves those that are planned alone, unless the owner ticks Replace, and if one week is refused, none is changed.
- A week is thin while under 70% of its crew days are booked. It's overpromised if everyone saying yes would need more days than it has, and dangerously so above 125%. The owner can change both figures. A week can be thin and overpromised at once.
- A new time zone may turn the date back. Until midnight there, a quote that had just expired is live again. If Monday turns back into Sunday, last week hasn't ended yet, and the furthest week drops out. A quote with days in it isn't chased, isn't warned about that week, and has no button for a yes. If it starts there, its edit form calls the week over, and its expiry can't be changed.

### Quotes
- A job's weeks are in a row, with a share of 1 to 999 days in each. A middle week may have 0, for a pause, and then isn't one of the job's weeks. A job has one price, expiry, answer and history.
- A week counts only its own share of a job, and its page shows that beside the total. Quotes lists a job once, and sorts by its first week and by its total.
- A job fits when each of its weeks is planned and has room for its share. A refusal names the earliest week that doesn't.
- A quote is good through its expiry date, in the company's time zone, or until its first week ends. A late no can be logged as it is. A late yes first needs a new expiry date, and a new first week if that has ended.
- An open edit form follows someone else's whole change to the first week or the days, unless its own were edited. An estimator's ended weeks follow either way. A save is stopped once if both changed the days, or if someone else changed anything more after the typing began, and it asks about any part that both changed.
- An edit's line of history has the old and new value of each of these that it changed: customer, job, first week, days by week, expiry date and price. It has none for the phone, email or notes.
- There's no quota on an account's quotes or notes.

### Booked jobs
- A booked job can be changed with no new yes, but moved or resized only to where it fits, with its own days counted as free. A move shifts the whole pattern, and moving it to its own first week changes nothing. Canceling or reopening it frees every week.
- From the end of its first week a booked job is under way, and its estimator can't move, cancel or reopen it. They can still add or drop later weeks, even if that finishes it. Once it's finished, they can only add notes and correct its phone, email and notes, and an edit with any other part is refused whole. Their page says which of these applies.
- An owner can move a booked job to start in an ended week where it has days, but a quote that isn't booked can't be moved to start in any. The page warns an owner before any change that takes a booked job out of an ended week, though not if that only leaves it fewer days there. If the week ended after the page was drawn, their press is stopped once.

### Calls
- Calls list a quote once, by its first week and then by expiry. Under the outlook's "To chase", a job of several weeks has just its total days, its first week and its estimator.
- Several quotes may be chased for the same days, and each says whom its yes would squeeze out: each live quote that fits now and then wouldn't, counted once. It names up to five, biggest total first and then in the order of calls, and counts the rest.
- A warning names each planned week that lacks room, with the days needed and free. It and the quote's page offer the nearest first week that hasn't begun and where the same pattern fits, preferring one where none of its weeks would be overpromised once it has left its old ones, and the later of two that are equally near. With no such week, they say if the whole job would fit from this one, and there's no Move button.
- A logged call stays listed, at the end. A chase is due again after three days. Either kind is due again if the quote's customer or first week changes, or its days in any week, if it's reopened, or if it had expired and an edit makes it live. Any change to the customer's name counts, even of its spelling. Extending a quote that's still live doesn't make a call due, and nor does its week freeing up and filling again.
- A call that's being written up can still be logged if its week fills or empties meanwhile.

### What a week is worth
- A job's price is spread over its weeks by their days. Each week's part is rounded down to the cent, the last week takes what's left, and a pause gets nothing. This goes by the job's present price and days, in ended and unplanned weeks too.
- A week's row on the outlook and its page show what its booked work and its live quotes are worth, and "Booked" and "If everyone says yes" add that up for the 13 weeks on show. A figure is left out if no job with a price is behind it, and a price of 0 is a price. A week's page also counts its booked jobs and live quotes that have no price. If any has one, it gives the worth of the booked work and the ticked quotes, even if that's 0.
- An estimator's figures and counts are marked as theirs if a colleague has a booked job or a live quote in those weeks.

### People
- An invitation belongs to whoever sent it last. Disabling or demoting an owner withdraws all of theirs that haven't been accepted, whatever their role, and People says how many, if any. Enabling or promoting them brings none back, but any owner can invite that address again.
- Two people may share a name. A history shows each author's present name, but a "Handed to" line keeps the name from that day.
