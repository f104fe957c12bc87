# Notes

## Open questions for the owner
SPEC.md leaves these open. Each says what the program does for now.

- **Should a stuck sale's forecast wait for every recorded fund?** It does, even for one that's
  worth less than the interest. A buyer who is $1,000 short of $730,000 at 10%, and records $1 that
  comes a year late, has a `shortfall` of $73,999. The next buyer in the chain is then called
  `short`, by a year's interest. `needed_to_be_on_time` is still $1,000. The forecast could take the
  day with the least shortfall instead, but an extension could then move a linked stuck sale's date
  later without flagging it.
- **May an agent stand in for the parties?** In two ways. An agent may appoint themselves as a
  representative and agree to an extension, which keeps no record of who agreed. And correcting a
  contract can move its settlement date with neither side's agreement. A linked sale is then held up
  as `due_later`, and isn't flagged. Agents could be barred from acting for a side, and corrections
  flagged as extensions are.
- **Is a promise spent if the purchase didn't need it?** Yes, if its sale had settled by that day,
  even later in the day or by a settlement that's entered afterward. So a buyer who settles on a
  bridging loan should have the promise withdrawn first, or that money can never be promised again.
  Freeing it would take a record of what each settlement used.
- **Who vouches for an account?** Nobody. Names go to whoever signs up first, so an agent has to
  hear a name from its owner before appointing it. An email address is refused as a name, since none
  can be confirmed. No password can be changed or reset, and no principal can be dismissed.
- **What if the clock or `TIME_ZONE` is put back past midnight?** A sale that's paid for by one that
  settled "tomorrow" is shown as ready, but its settlement is refused until that day comes again.
- **May a representative work things out from the forecast?** Yes. Both sides get the whole outlook,
  and it comes from the whole chain's money. So when a buyer is short or late, the vendor's side can
  work out their total from `shortfall` or `needed_to_be_on_time`. `earliest_date` can be the day
  that a loan comes or a linked sale settles, and trying offers against `would_endanger` finds a
  linked sale's settlement date. Even for a buyer who is on time, `settles_with` and `settles_after`
  tell whether they need another sale's proceeds, and whether those have come. Hiding all that would
  take a smaller outlook for representatives.
- **May a refusal tell of a linked sale?** Two do. A promise that's been spent can't be withdrawn,
  which tells that the purchase has settled. A promise that would make a chain too long tells that.
- **Does an extension endanger a sale that's due after the extended date?** Yes, if that sale waits
  on it, and it was extended past any open sale that it pays for, even on another branch of the
  chain. Once that other sale has ended, or has been extended as far, it no longer counts.
- **What does the buyer whom `late_until` makes late need to be on time?** No amount would do, so
  rule 8 can't hold for that one sale. Its figure is what it would lack on its date, with only the
  proceeds that come by then without it. That may be 0.
- **Is more than enough money "to the cent"?** Yes. One cent short isn't ready, and a surplus is.
- **Does an extension forgive interest?** Yes. Interest and the default notice count from the
  settlement date as extended, even if the old date had already passed.
- **When may a default notice be issued?** Contracts differ by state, so each has its own
  `grace_days`, and a notice may be issued from the day after those end. They're calendar days:
  weekends and public holidays are like any other day.
- **Whose fault is a late settlement?** Always the buyer's. A vendor's default isn't recorded.
- **Does a late deposit earn interest?** Only once settlement is late too. It's a ground for a
  default notice from its own due date.

## Rules that must always hold
1. The proceeds of my sale are never promised twice: together, the promises never come to more than
   the sale will leave me.
2. A sale is never called ready, or settled, while its funds are a cent short of the balance and
   the interest. Proceeds count only from a sale that has settled, or that settles with it.
3. If a sale can settle, alone or together with others, it's never called stuck.
4. An extension needs both sides, and changes that contract alone. Every linked sale that it
   endangers is flagged, and stays flagged for as long as it waits on that sale.
5. I'm charged interest only for the days that I'm late, and no default notice is allowed early.
6. A sale that has settled stays settled, and the money that paid for it stays spent.
7. Only the agency and a sale's representatives see it, and each changes only their own part.
8. With `needed_to_be_on_time` more I'm on time, and with a cent less than that I'm not.

## Other rules
- One server is one agency. Every agent sees and manages every sale.
- Anyone may sign up, and sees nothing until they're appointed. A sale that isn't theirs gets 404.
- Nobody acts for both sides of one sale. Each side may have several representatives.
- A day begins at midnight in the agency's one time zone, wherever the home is.
- A deposit can't be overpaid, or recorded before it comes. What's unpaid of it is part of the
  balance.
- Interest is simple, by the day, in a year of 365 days. The total is rounded once, half a cent up.
- Only the buyer's side records funds, and the vendor's side isn't shown them. Both sides see the
  outlook, including any shortfall.
- A fund counts from its `available_on` date, on its representative's word. If a loan slips, they
  have to move that date.
- Nothing can be promised until the vendor's side has recorded the net proceeds, which the buyer's
  side isn't shown. Late interest isn't part of them.
- A promise is made by someone who acts for both the vendor who gives it and the buyer who gets it.
  Only the vendor's side withdraws it.
- Proceeds from another agency's sale are recorded as an ordinary fund.
- A sale can't settle before its settlement date, or before a deposit that's recorded for it.
- A sale that has ended can't be reopened. Its proceeds can still be promised if it settled.
- Terminating a sale leaves its promises, and those made to it, until the vendor's side withdraws
  them. A terminated sale's proceeds count for nothing.
- A promise is spent in full if its sale had settled by the day that the purchase did, even if that
  left a surplus. Otherwise it can be withdrawn.
- The forecast supposes that every sale settles on the first day that it can.
- Sales must settle together when none of them can go first. A sale that only needs another to have
  settled, even on the same day, settles after it. Where there's a choice of partners, one is shown.
- A sale that isn't stuck is never told to settle after one that is, or after one that goes later on
  the same day. Nor does `must_settle_together` put it in a group with one.
- A stuck sale's `settles_with` and `settles_after` are for its `earliest_date`, so they suppose
  that every shortfall is found. It may be told to settle with a delayed sale that would then go
  sooner, but never with one that's on time.
- A sale that can't settle on time waits on every promise that won't come in time, even if some of
  them would be enough.
- Of a linked sale that isn't theirs, a representative is shown only its id, what it has promised
  to their buyer, and whether and why the one holds up the other.
- An offer of an extension ends when either side ends it or offers another date, or when the
  representative who made it is removed. An agent can't agree for a side unless they're
  appointed to act for it.
- A sale is endangered while it can't settle on time and waits, directly or through others, on a
  sale that has been extended past the date of one that it pays for. Those are the two settlement
  dates, as extended, whether or not they have passed. The reasons `extended` and `due_later`, and
  an offer's `would_endanger`, go by the same dates.
- An agent can correct an open sale's contract without either side's agreement. That includes its
  settlement date, until an extension has been agreed.
- A sale that has ended shows what was owed on the day that it ended.
