# Notes

## Open questions for the owner
None.

## Rules that must always hold
1. The proceeds of my sale are never promised twice: together, the promises never come to more than
   the sale will leave me, after any credit.
2. A sale is never called ready, or settled, while its funds are a cent short of the balance, the
   interest and its notices' costs, less its credit. The credit leaves exactly that much less to
   bring. Proceeds count only from a sale that has settled, or that settles with it.
3. If a sale can settle, alone or together with others, it's never called stuck.
4. An extension needs both sides, and changes that contract alone. It names one person from each
   side, and that record never changes.
5. Every linked sale that an extension endangers is flagged. The flag lasts until it no longer waits
   on that sale, or until the sale whose date was passed has ended or has been extended as far.
6. I'm charged interest only for the days that I'm late, and no default notice is allowed early.
7. A sale that has settled stays settled, and the money that paid for it stays spent. A credit never
   changes once its sale has ended.
8. Only the agency and a sale's representatives see it, and each changes only their own part. So
   only the vendor's side gives a credit.
9. With `needed_to_be_on_time` more I'm on time, and with a cent less than that I'm not. If no
   amount would help, it's null.
10. Once I change my password, nothing from before lets anyone in as me.
11. My stuck sale never waits for my own money unless that leaves me less to find, and its shortfall
    is still enough.
12. I never lose my deposit unless a notice was served no earlier than my contract allows, my time
    to remedy ran out, and the notice still stood.
13. If a sale that has promised me money will miss its notice, I'm told.
14. No change makes two sales, neither of them terminated, share an address and a contract date.
15. Correcting my contract never leaves a standing notice with less time than the contract gives me,
    or than it had.
16. Once I dismiss an agent, they can see and change no sale until they're appointed again.

## Other rules
README.md has the main ones, and these are the rest.

### People, and what they see
- A sale that the caller has no part in gets 404.
- Changing a password leaves that person's role, appointments and offers. The new one may be one
  that they've had before, even the current one. A forgotten password can't be reset.
- No principal can be dismissed. What a dismissed agent recorded or agreed stays, and so do the
  people whom they appointed. Dismissing someone who isn't an agent changes nothing.
- Nobody acts for both sides of one sale. An agent does a side's part only if appointed for it.
- The vendor's side isn't shown the funds, and the buyer's side isn't shown the net proceeds.
- Both sides see the whole outlook, and may work things out from it. When a buyer is short or late,
  `shortfall` or `needed_to_be_on_time` gives away their total. `earliest_date` can be the day that
  a loan comes or a linked sale settles, and trying offers against `would_endanger` finds a linked
  sale's settlement date. Even for a buyer who is on time, `settles_with` and `settles_after` tell
  whether they need another sale's proceeds, and whether those have come.
- Of a linked sale that isn't theirs, a representative is shown only its id, what it has promised
  to their buyer, whether and why the one holds up the other, and whether it puts theirs at risk.
- Two refusals tell of a linked sale. A promise that's been spent can't be withdrawn, which tells
  that the purchase has settled. A promise that would make a chain too long tells that.

### Days and contracts
- A day begins at midnight in the agency's one time zone, wherever the home is. Weekends and public
  holidays count like any other day.
- If the clock or `TIME_ZONE` is put back past midnight, a sale that's paid for by one that settled
  "tomorrow" is shown as ready, but its settlement is refused until that day comes again.
- In comparing addresses, a tab or a no-break space is a space, and an accented letter is the same
  however it was typed. Accents still count.
- A correction can change an open sale's settlement date until an extension has been agreed, and a
  linked sale may then be held up as `due_later`.

### Money
- More than enough money covers a sale "to the cent".
- A deposit can't be recorded before it comes, and what's unpaid of it is part of the balance. It's
  late from its own due date, but earns interest only once settlement is late too.
- A late settlement is always the buyer's fault. A vendor's default isn't recorded.
- Interest is simple, by the day, in a year of 365 days. The total is rounded once, half a cent up.
- A notice's costs earn no interest. Neither they nor the interest are part of the net proceeds.
- A fund counts from its `available_on` date, on its representative's word. If a loan slips, they
  have to move that date. Proceeds from another agency's sale are recorded as an ordinary fund.
- Nothing can be promised until the net proceeds are recorded. A settled sale's can still be
  promised, and a promise that isn't spent can be withdrawn.
- A credit has no date, so it counts on any day, even for a settlement that's entered afterward. It
  doesn't change the price, the balance, the interest or what's owing on the deposit, and it ends no
  notice or offer. It can be lowered or removed without the buyer's agreement.
- A credit may be more than the net proceeds, or come before they're recorded, so long as nothing
  is promised. The sale then leaves nothing to promise, and `unpromised` is $0 and never less.

### Extensions
- An offer ends when either side offers another date, when the representative who made it is
  removed or dismissed, or when a correction changes the settlement date. If a colleague repeats it,
  it's theirs from then on.
- `agreed_by` names the person whose offer stood and the person who accepted it. The agency and both
  sides see the names, even after those people are removed.
- An extension forgives interest. Interest and the default notice count from the settlement date as
  extended, even if the old date had already passed.
- A sale is endangered while it can't settle on time and waits, directly or through others, on a
  sale that has been extended past the date of an open sale that it pays for. That one may be on
  another branch of the chain, and the endangered sale may be due after the extended date. The dates
  are the two settlement dates, as extended, whether or not they have passed. The reasons `extended`
  and `due_later`, and an offer's `would_endanger`, go by the same dates.
- An extension can make a fund worth waiting for, and so move the date and shortfall of a linked
  sale that was already stuck. That alone raises no flag. Every other sale that an extension leaves
  worse off is flagged.

### Notices
- A notice counts as served on the word of the vendor's side. It may be entered late, even so late
  that it has already expired. It gives the `remedy_days` that the contract has when it's entered.
- Only one notice stands on each ground. Once it's remedied or withdrawn it never stands again, even
  if the payment that remedied it is removed or the deposit is corrected back.
- Withdrawing a notice again changes nothing, and a withdrawn one still counts toward the limit.

### Ending a sale
- A sale can't settle before its settlement date, before a deposit that's recorded for it, or before
  a notice was served, unless that's been withdrawn.
- Terminating a sale leaves its promises, and those made to it, until the vendor's side withdraws
  them. A terminated sale's proceeds count for nothing.
- A sale that has ended shows what was owed on the day that it ended, and a terminated one shows its
  notices as they were that day.

### The forecast
- The forecast supposes that every sale settles on the first day that it can, and that nobody
  terminates one.
- A sale with an expired notice will miss it, even if it's ready. A deposit notice is judged by the
  same dates, even if the buyer could pay in time, since nothing records when they will. The risk
  follows every promise, needed or not.
- Sales must settle together when none of them can go first. A sale that only needs another to have
  settled, even on the same day, settles after it. Where there's a choice of partners, one is shown.
- A sale that isn't stuck is never told to settle after one that is, or after one that goes later on
  the same day. Nor does `must_settle_together` put it in a group with one.
- A stuck sale's `settles_with` and `settles_after` are for its `earliest_date`, so they suppose
  that every shortfall is found. It may be told to settle with a delayed sale that would then go
  sooner, but never with one that's on time.
- A sale that can't settle on time waits on every promise that won't come in time, even if some of
  them would be enough.
