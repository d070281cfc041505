# Reviews

## January 8, 2027, at 1be5a12
Two bugs, both in the page. I found no way to double-book a day, count an expired quote, chase a job that doesn't fit, or read a colleague's price.

### Bugs
**1. A phone link can dial the remark in place of the customer's number.** Give a quote one of these as its phone, and open its page or Calls.

| Phone | The right link | The program's link |
|-|-|-|
| `555 0100, 0900-1700` | tel:5550100 | tel:09001700 |
| `555 0100, gate code: 12345678` | tel:5550100 | tel:12345678 |
| `212 555 0100, fax: 1 212 555 0199` | tel:2125550100 | tel:12125550199 |
| `ask Ann, 9-5` | none | tel:95 |

NOTES.md says that a number may have "a remark after a comma", and is a link only if it's clear what to dial. So each should dial the number before the comma, or be plain text. The link shows the whole text as it was typed, so nothing on the page says that it dials something else.

**2. In some currencies, worth is rounded to whole units while prices keep their cents.** In Settings, set the currency to HUF. Quote Baker for 3 days in one week at 1,500.50, and Villa for 1+0+1+1 in other weeks at 100.

| Where | The right answer | The program's |
|-|-|-|
| Baker's own page | HUF 1,500.50 | HUF 1,500.50 |
| Baker's week, on the outlook and on its page | HUF 1,500.50 | HUF 1,501 |
| Villa's own page | HUF 100.00 | HUF 100.00 |
| Villa's three weeks | HUF 33.33, 33.33 and 33.34 | HUF 33, 33 and 33 |
| "If everyone says yes" | HUF 1,600.50 | HUF 1,601 |

The ticket asks for worth "written as prices are today", and for parts that add up to exactly the price. Here a week with one job disagrees with that job's price, and Villa's weeks come to 99. Worth loses its decimals the same way in COP, IDR, PKR, ALL, RSD and IQD, in Chromium 156. USD and TWD are right.

### For the owner to decide
These follow NOTES.md or README.md, or aren't ruled out by them, but could hurt. I saw each one.
- **A warning stays done when the trouble moves to another week.** A customer who wants 5+5 from March 22 is warned that March 22 is short. It then frees up, and March 29 drops to 0 crew days. Their call stays done, though nobody has told them about March 29. Should it be due again?
- **A new time zone can unlock a finished job.** At 01:00 UTC on Monday, March 8, the owner changes from UTC to America/Chicago. An estimator can then cancel a job that had finished, and accept a quote that had expired. Should a change that turns the date back wait until it doesn't?
- **The outlook doesn't say that some jobs have no price.** With 12 days booked at no price and one quote at 9,000, "If everyone says yes" reads "26 days" and "Worth $9,000.00". Only each week's page has the remark. Should the outlook have it too?
- **An estimator can't tell whether a week pays the wages,** since their figures leave out their colleagues' jobs. That's NOTES.md's open question.
- **In a currency with no cents, the weeks don't appear to add up.** In JPY, Villa's ¥100 shows as ¥33, ¥33 and ¥33. Prices are rounded there too, so this isn't bug 2. Should parts be whole yen?
- **Digits that run together are dialed as one number,** if they're within README.md's limit. `555 0100 9-5` dials 555010095, and `+1 555 0100 555 0199` dials all 15 digits. Of two numbers that are equally long the first is dialed, even in `Old: 212 555 0100, new: 212 555 0199`. Should those be plain text?

### What else I tried
All of this was right.
- **Money, in Chromium against the built server:** 120 random jobs, with pauses, every answer, and prices from none to the largest. The figures and ticks of 21 weeks, and the totals of two quarters, matched sums that were worked out separately. A price that was typed in 16 ways, in English and in German, was read rightly or refused.
- **Screens:** a phone's width with long names, a URL and markup in the text, odd addresses, the calendar's first and last weeks, and 600 random steps.
- **Changes that meet:** two people editing one job, a cancel or a move that's confirmed after someone else's edit, a double press with a lost reply, and a demotion or a hand-over with the page open. Also renewing, repricing and stretching jobs after a week has ended, and a reload or a sign-out with a form half typed.
- **The server:** a stranger, repeated invitations, 135 accounts, ADMIN_EMAIL naming an existing account, and 48 racing yeses for 24 jobs, of which just the three that fit were booked. It kept every figure through a kill, and refused to start on a data file that was cut in half.
- **Size:** with 5,000 live six-week quotes, the outlook opened in under a second, and Calls in 12 seconds.
