# Reviews

## January 8, 2027, at 1be5a12
Two bugs, both in the page. I found no way to double-book a day, count an expired quote, chase a job that doesn't fit, or read a colleague's price.

### Bugs
**1. A phone link can dial the remark in place of the customer's number.** Give a quote one of these as its phone, and open its page or Calls.

| Phone | The right link | The program's link |
|-|-|-|
| `555 0100, 0900-1700` | tel:5550100 | tel:09001700 |
| `555 0100, gate code: 12345678` | tel:5550100 | tel:12345678 |
| `212 555 0100, fax: 1 212 555 0199` | tel:2125550100 | tel:12125550199 |
| `ask Ann, 9-5` | none | tel:95 |

NOTES.md says that a number may have "a remark after a comma", and is a link only if it's clear what to dial. So each should dial the number before the comma, or be plain text. The link shows the whole text as it was typed, so nothing on the page says that it dials something else.

**2. In some currencies, worth is rounded to whole units while prices keep their cents.** In Settings, set the currency to HUF. Quote Baker for 3 days in one week at 1,500.50, and Villa for 1+0+1+1 in other weeks at 100.

| Where | The right answer | The program's |
|-|-|-|
| Baker's own page | HUF 1,500.50 | HUF 1,500.50 |
| Baker's week, on the outlook and on its page | HUF 1,500.50 | HUF 1,501 |
| Villa's own page | HUF 100.00 | HUF 100.00 |
| Villa's three weeks | HUF 33.33, 33.33 and 33.34 | HUF 33, 33 and 33 |
| "If everyone says yes" | HUF 1,600.50 | HUF 1,601 |

The ticket asks for worth "written as prices are today", and for parts that add up to exactly the price. Here a week with one job disagrees with that job's price, and Villa's weeks come to 99. Worth loses its decimals the same way in COP, IDR, PKR, ALL, RSD and IQD, in Chromium 156. USD and TWD are right.

### For the owner to decide
These follow NOTES.md or README.md, or aren't ruled out by them, but could hurt. I saw each one.
- **A warning stays done when the trouble moves to another week.** A customer who wants 5+5 from March 22 is warned that March 22 is short. It then frees up, and March 29 drops to 0 crew days. Their call stays done, though nobody has told them about March 29. Should it be due again?
- **A new time zone can unlock a finished job.** At 01:00 UTC on Monday, March 8, the owner changes from UTC to America/Chicago. An estimator can then cancel a job that had finished, and accept a quote that had expired. Should a change that turns the date back wait until it doesn't?
- **The outlook doesn't say that some jobs have no price.** With 12 days booked at no price and one quote at 9,000, "If everyone says yes" reads "26 days" and "Worth $9,000.00". Only each week's page has the remark. Should the outlook have it too?
- **An estimator can't tell whether a week pays the wages,** since their figures leave out their colleagues' jobs. That's NOTES.md's open question.
- **In a currency with no cents, the weeks don't appear to add up.** In JPY, Villa's ¥100 shows as ¥33, ¥33 and ¥33. Prices are rounded there too, so this isn't bug 2. Should parts be whole yen?
- **Digits that run together are dialed as one number,** if they're within README.md's limit. `555 0100 9-5` dials 555010095, and `+1 555 0100 555 0199` dials all 15 digits. Of two numbers that are equally long the first is dialed, even in `Old: 212 555 0100, new: 212 555 0199`. Should those be plain text?

### What else I tried
All of this was right.
- **Money, in Chromium against the built server:** 120 random jobs, with pauses, every answer, and prices from none to the largest. The figures and ticks of 21 weeks, and the totals of two quarters, matched sums that were worked out separately. A price that was typed in 16 ways, in English and in German, was read rightly or refused.
- **Screens:** a phone's width with long names, a URL and markup in the text, odd addresses, the calendar's first and last weeks, and 600 random steps.
- **Changes that meet:** two people editing one job, a cancel or a move that's confirmed after someone else's edit, a double press with a lost reply, and a demotion or a hand-over with the page open. Also renewing, repricing and stretching jobs after a week has ended, and a reload or a sign-out with a form half typed.
- **The server:** a stranger, repeated invitations, 135 accounts, ADMIN_EMAIL naming an existing account, and 48 racing yeses for 24 jobs, of which just the three that fit were booked. It kept every figure through a kill, and refused to start on a data file that was cut in half.
- **Size:** with 5,000 live six-week quotes, the outlook opened in under a second, and Calls in 12 seconds.

## January 8, 2027, a second review, at 9622653
Two more bugs, both in the page, and seen in scenes with `stet eval`. The code hasn't changed since the review above, so its two bugs still stand. Each case starts on Monday, March 1, 2027, with 10 crew days in each of the six weeks to April 5.

### Bugs
**1. An estimator's open form takes only part of an owner's change, and can then undo the rest.** Ann's Church is booked for 4+5+3 from March 1. On March 15, two of its weeks have ended.
1. Ann opens its edit form, and touches nothing.
2. The owner makes it 4+6+8+5, which corrects last week and books the overrun.
3. Ann types a phone number, and presses Save quote.

| When | The right answer | The program's |
|-|-|-|
| After step 2, her form has | 4+6+8+5, "23 days in all" | 4+6+3, "13 days in all", with no notice |
| After step 3 | The phone is saved, with no question about days that she never touched | "This changed while you were editing", with Keep mine and Use theirs. The owner's days aren't shown |
| If she presses Keep mine, and saves | 4+6+8+5 is still booked | 4+6+3 is booked, and the history says that Ann cut it |

Nobody entered 4+6+3. The phone is all that's hers, so Keep mine is the natural press, and it frees 10 days that the customer still needs for another job to take. Use theirs saves the right days. If the owner makes it 4+5+8+5 instead, her form follows, and the phone is saved at the first press.

**2. A warning says that no other week has room, when this week has.** Set the five weeks from March 8 to 4 crew days each, and leave March 1 with its 10 free. Quote Hall for 6 days in March 8. It's still Monday morning.

Calls and Hall's page both say "No other planned week has room either." That's false: March 1 is planned and has room, and Hall can be moved there and booked at once. NOTES.md says that a week which has begun isn't offered, but also that its free days count until Sunday ends. So it's right to offer nothing, but the page shouldn't deny that there's room. An estimator who believes it turns a customer away while the crew has an empty week.

### For the owner to decide
These follow NOTES.md or README.md, or aren't ruled out by them, but could hurt. I saw each one.
- **An owner who's disabled can come back by an invitation.** Bea, an owner, invites a spare address of hers as an owner, and is then disabled. The link still works, and gives her an owner's account. People does list the invitation. Should disabling someone withdraw theirs?
- **A customer's time to answer can change unannounced.** A quote for March 22 is good through March 28. "Move to Mar 8" on Calls makes that March 14, and neither its dialog nor the history says so. Extending it is then taken, and the history reads "Good through: Mar 31, 2027 to Apr 30, 2027", but it still expires on March 14. Should the form, the dialog and the history give the day that counts?
- **Hand to can't tell apart two people who share a name.** Its menu reads "ann" and "ann", with no email address, and a press hands over the price and contacts at once. Should it show their addresses?
- **A disabled estimator's calls are in nobody's Mine.** They stay under Everyone's, with nothing to say that their estimator has gone. Should the owner be told to hand them over?
- **An invitation that the mail relay refuses looks like any other.** Inviting succeeds, and People lists the person. Should it say that the mail wasn't sent?
- **A week can't be made unplanned again.** After filling too many weeks, the owner can only enter 0, which has their customers warned. Should a week with nothing booked take a blank?

### What else I tried
All of this was right.
- **Accounts, on the built server:** two owners demoting each other at once, 40 times, which always left one. Also 15 addresses to invite, most of them odd, a disabled person's reset link and session, a changed password through a restart, and ADMIN_EMAIL naming someone who's invited or disabled.
- **Mail:** a relay that refuses, defers or hangs on one address among good ones, a kill while the relay was down, and SITE_URL with a path or a final slash.
- **In Chromium:** searching and sorting names with curly apostrophes, accents and numbers, odd email addresses, blank names and far-off dates. Also double clicks on Reopen at four speeds, ten tabs at once, seven languages and device time zones, and five screens on a phone in dark mode.
- **In scenes:** going offline or hiding the tab during a change, a restart or an ended session with a call half written, a colleague signing in on that screen, a lost reply followed by an edited retry, and Back with a note or a quote half typed.
- **Data:** with 20,000 answered quotes, a search took under 0.1 s, paging lost no row, and a restart after a kill took 0.2 s. Also 3,000 full-length notes on one quote, a data folder behind a link, an empty one with DATA_THERE=1, and a second server on the same folder, which refused to start.

I couldn't try README.md's backup, since this copy of Stet lacks the tool that writes out/backup.
