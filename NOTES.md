# Notes

## Open questions for the owner
None.

## Rules that must always hold
1. The proceeds of my sale are never promised twice: together, the promises never come to more than
   the sale will leave me, after any credit.
2. A sale is never called ready, or settled, while its funds are a cent short of the balance, the
   interest and its notices' costs, less its credit. Proceeds count only from a sale that has
   settled, or that settles with it.
3. If a sale can settle, alone or together with others, it's never called stuck.
4. An extension needs both sides, and changes that contract alone. Every linked sale that it
   endangers is flagged. The flag lasts until it no longer waits on that sale, or until the sale
   whose date was passed has ended or has been extended as far.
5. I'm charged interest only for the days that I'm late, and no default notice is allowed early.
6. A sale that has settled stays settled, and the money that paid for it stays spent.
7. Only the agency and a sale's representatives see it, and each changes only their own part.
8. With `needed_to_be_on_time` more I'm on time, and with a cent less than that I'm not. If no
   amount would help, it's null.
9. An extension names one person from each side, and that record never changes.
10. Once I change my password, nothing from before lets anyone in as me.
11. My stuck sale never waits for my own money unless that leaves me less to find, and its shortfall
    is still enough.
12. I never lose my deposit unless a notice was served no earlier than my contract allows, my time
    to remedy ran out, and the notice still stood.
13. If a sale that has promised me money will miss its notice, I'm told.
14. I have to bring exactly my credit less to settle, and not a cent less than that.
15. Only my own side can give a credit on my sale, and it never changes once the sale has ended.
16. No change makes two sales, neither of them terminated, share an address and a contract date.
17. Correcting my contract never leaves a standing notice with less time than the contract gives me,
    or than it had.
18. Once I dismiss an agent, they can see and change no sale until they're appointed again.

## Other rules
- One server is one agency. Every agent sees and manages every sale.
- Anyone may sign up, and sees nothing until they're appointed. A sale that isn't theirs gets 404.
- Nobody vouches for a name. It goes to whoever signs up first, so an agent has to hear it from its
  owner before appointing it.
- Changing a password takes the old one, and ends all of that person's earlier tokens. Their role,
  appointments and offers stay. The new one may be one that they've had before, even the current
  one. A forgotten password can't be reset.
- No principal can be dismissed.
- What a dismissed agent recorded or agreed stays, and so do the people whom they appointed.
  Dismissing someone who isn't an agent changes nothing, even if they once were one.
- Nobody acts for both sides of one sale. Each side may have several representatives.
- In comparing addresses, a tab or a no-break space is a space, and an accented letter is the same
  however it was typed. Accents still count.
- Copies of one contract that are already stored stay, and each can be corrected or ended. While one
  of them isn't terminated, no other can be entered.
- A day begins at midnight in the agency's one time zone, wherever the home is.
- If the clock or `TIME_ZONE` is put back past midnight, a sale that's paid for by one that settled
  "tomorrow" is shown as ready, but its settlement is refused until that day comes again.
- More than enough money covers a sale "to the cent". One cent short doesn't.
- A deposit can't be overpaid, or recorded before it comes. What's unpaid of it is part of the
  balance.
- A late deposit is a ground for a default notice from its own due date. It earns interest only
  once settlement is late too.
- A late settlement is always the buyer's fault. A vendor's default isn't recorded.
- Interest is simple, by the day, in a year of 365 days. The total is rounded once, half a cent up.
- A default notice may be issued from the day after the contract's `grace_days` end. They're
  calendar days: weekends and public holidays are like any other day.
- A notice counts as served on the word of the vendor's side. It may be entered late, even so late
  that it has already expired.
- A notice's `remedy_by` goes by the contract's `remedy_days` when the notice is entered. They're
  calendar days too. Any correction, even of another field, moves it to the day that the contract
  then gives, if that's later and the notice still stands afterward. Nothing else moves it.
- A notice stands while it's running or expired, and only one stands on each ground. Once it's
  remedied or withdrawn it never stands again, even if the payment that remedied it is removed.
- A standing notice is remedied when the sale settles. A deposit notice is also remedied once no
  deposit is owing, whether by a payment or by a correction. But if that leaves the whole deposit
  received before the notice's `served_on`, it's withdrawn, even if it had been remedied. That goes
  for any correction, even of another field, and for a deposit that's corrected to $0.
- The vendor's side can withdraw any notice of an open sale, and doing so again changes nothing. A
  withdrawn notice still counts toward the limit of 20.
- An agreed extension withdraws a settlement notice, but not a deposit notice.
- The buyer owes the costs of every notice that isn't withdrawn. They earn no interest, and aren't
  part of the net proceeds.
- A correction is refused if a notice that isn't withdrawn would then have been served before the
  days of grace ended. A deposit notice that the same correction withdraws doesn't count.
- A credit has no date, so it counts on any day, even for a settlement that's entered afterward. It
  doesn't change the price, the balance, the interest or what's owing on the deposit, and it ends no
  notice or offer.
- The vendor's side can lower or remove a credit until the sale ends, without the buyer's agreement.
- A credit may be more than the net proceeds, or come before they're recorded, so long as nothing
  is promised. The sale then leaves nothing to promise, and `unpromised` is $0 and never less.
- Only the buyer's side records funds, and the vendor's side isn't shown them.
- Both sides see the whole outlook, and may work things out from it. When a buyer is short or late,
  `shortfall` or `needed_to_be_on_time` gives away their total. `earliest_date` can be the day that
  a loan comes or a linked sale settles, and trying offers against `would_endanger` finds a linked
  sale's settlement date. Even for a buyer who is on time, `settles_with` and `settles_after` tell
  whether they need another sale's proceeds, and whether those have come.
- A fund counts from its `available_on` date, on its representative's word. If a loan slips, they
  have to move that date.
- Nothing can be promised until the vendor's side has recorded the net proceeds, which the buyer's
  side isn't shown. Late interest isn't part of them.
- A promise is made by someone who acts for both the vendor who gives it and the buyer who gets it.
  Only the vendor's side withdraws it.
- Proceeds from another agency's sale are recorded as an ordinary fund.
- A sale can't settle before its settlement date, before a deposit that's recorded for it, or before
  a notice was served, unless that's been withdrawn.
- A sale that has ended can't be reopened. Its proceeds can still be promised if it settled.
- A termination for `default` takes an expired notice on either ground, and the deposit goes to the
  vendor. A sale can be `rescinded` whatever its notices, and the deposit goes back to the buyer.
- Terminating a sale leaves its promises, and those made to it, until the vendor's side withdraws
  them. A terminated sale's proceeds count for nothing.
- A promise is spent in full if its sale had settled by the day that the purchase did, even later
  that day or by a settlement that's entered afterward. It stays spent even if the purchase didn't
  need it. A promise that isn't spent can be withdrawn.
- The forecast supposes that every sale settles on the first day that it can, and that nobody
  terminates one.
- A sale will miss a standing notice if it's stuck, or its `earliest_date` is after `remedy_by`. So
  one with an expired notice does, even if it's ready. That puts it at risk, and every open sale
  that it has promised money to, directly or through other open sales, needed or not. That goes for
  a deposit notice too, even if the buyer could pay in time, since nothing records when they will.
- Whether a stuck sale waits for a later fund is judged from the day on which it could otherwise
  settle, which may be late because of a promise. It waits only if some later day would leave its
  buyer less to find, interest included. On a tie it doesn't.
- That's judged for each buyer alone, supposing that their promises are there on the later day. In a
  circle, one buyer's wait can make another's later fund worth waiting for, and so make a promise
  later. Both may then have more to find than if neither had waited.
- Sales must settle together when none of them can go first. A sale that only needs another to have
  settled, even on the same day, settles after it. Where there's a choice of partners, one is shown.
- A sale that isn't stuck is never told to settle after one that is, or after one that goes later on
  the same day. Nor does `must_settle_together` put it in a group with one.
- A stuck sale's `settles_with` and `settles_after` are for its `earliest_date`, so they suppose
  that every shortfall is found. It may be told to settle with a delayed sale that would then go
  sooner, but never with one that's on time.
- A sale that can't settle on time waits on every promise that won't come in time, even if some of
  them would be enough.
- Of a linked sale that isn't theirs, a representative is shown only its id, what it has promised
  to their buyer, whether and why the one holds up the other, and whether it puts theirs at risk.
- Two refusals tell of a linked sale. A promise that's been spent can't be withdrawn, which tells
  that the purchase has settled. A promise that would make a chain too long tells that.
- An offer of an extension ends when either side ends it or offers another date, when the
  representative who made it is removed, or when a correction changes the settlement date. If a
  colleague repeats it, it's theirs from then on.
- Entering a settlement notice ends the vendor's offer, even one that's newer than its `served_on`.
- An agent can agree for a side only if they're appointed to act for it, which they may do
  themselves.
- An extension's `agreed_by` names the person whose offer stood and the person who accepted it. The
  agency and both sides see the names, even after those people are removed. It's null for an
  extension that was agreed before names were kept.
- An extension forgives interest. Interest and the default notice count from the settlement date as
  extended, even if the old date had already passed.
- A sale is endangered while it can't settle on time and waits, directly or through others, on a
  sale that has been extended past the date of an open sale that it pays for. That one may be on
  another branch of the chain, and the endangered sale may be due after the extended date. The dates
  are the two settlement dates, as extended, whether or not they have passed. The reasons `extended`
  and `due_later`, and an offer's `would_endanger`, go by the same dates.
- An extension can make a fund worth waiting for, and so move the date and shortfall of a linked
  sale that was already stuck. That alone raises no flag. Every other sale that an extension leaves
  worse off is flagged.
- A correction is for a slip in typing, so an agent makes it without either side's agreement, and it
  raises no flag. It can change an open sale's settlement date until an extension has been agreed,
  and a linked sale may then be held up as `due_later`.
- A sale that has ended shows what was owed on the day that it ended, and a terminated one shows its
  notices as they were that day.
