# Reviews

## 2027-01-07, at 3dd0e5a

**No bug found.** I tried these on the built server:
- 857 random histories of 2 to 12 linked sales, against a day-by-day model of my own. It checked
  statuses, dates, interest, shortfalls, `needed_to_be_on_time` to the cent, risks, flags,
  `late_until`, and that `settle_today` can be followed.
- Odd amounts, dates, names, fields and page cursors, and README.md's example.
- A stranger, the wrong side, a removed representative, repeats under one idempotency key, and a
  credit racing four promises.
- Kills while writing, a second server on the same data, a linked data folder, files cut short, a
  changed time zone, and data from the first build. Nothing was lost without a warning.
- The largest agency: 2,000 sales in 40 full chains, with 20 each of deposits, funds and promises.
  Its board took 2.8 s, and a change to one such chain 0.2 s.

### For the owner to decide
I saw each of these. None breaks a rule, but each could hurt someone. The worst come first. The sale
is as in TICKET.md: $800,000, with a $70,000 deposit and $200 of interest a day.

1. **A buyer can lose the deposit on a notice that the service never showed as running.** On a sale
   30 days late and `ready`, the vendor's side entered a notice as served 15 days ago. It was
   `expired` at once, and a termination for `default` went through. Nothing records the day on which
   a notice was entered. Should that be kept and shown?
2. **A mistyped `remedy_days` outlasts its correction.** A notice was served 2 days ago, with 1
   entered for 14. After the contract was corrected to 14, the termination still gave the vendor the
   deposit, 12 days before the contract's time ran out. Only the vendor's side can mend that, by
   withdrawing the notice. Should such a correction, or that termination, be refused?
3. **The vendor's side can take back a credit on a notice's last day.** Removing one of $2,000 made
   a `ready` sale `stuck`, and its settlement was refused. Nothing shows that there was a credit.
   Should lowering one take the buyer's agreement, or leave a record?
4. **Access that someone gave themselves outlasts them.** A dismissed agent who had appointed
   herself for a vendor could still give a credit of $730,000. An agent who was appointed before the
   principal changed her password stays one, and no route lists the agents, so a thief's account
   can't be found. Should there be such a list, and should a dismissal end appointments?
5. **One agent can agree an extension for both sides,** by signing up a second name and appointing
   both. That forgives the interest. `agreed_by` shows the two names, but not who appointed them.
6. **A correction that leaves out `grace_days` and `remedy_days` resets them to 0 and 14.** Mending
   an address that way, on a sale 3 days late with 7 days of grace, allowed a default notice at
   once. Should a correction have to give both?
7. **A correction to the price leaves `net` as it was.** After $880,000 was corrected to $800,000, a
   `net` of $500,000 could all still be promised. Should the vendor's side have to confirm it?
8. **A deposit notice can't be entered once the deposit has been paid.** One served 5 days ago, on a
   deposit that was overdue until yesterday, gets `too_early`, so its $330 of costs are never owed.
   Entered before the payment, they would be. The ticket on notices asks for this refusal.
9. **An old offer can undo a notice.** The vendor's side offered an extension, and then entered a
   notice that had expired. The buyer's side accepted the offer, which withdrew the notice and
   forgave $6,550 of interest and costs. Should serving a notice end the vendor's offer?
10. **The vendor's side can work out the buyer's money** from `shortfall` or `needed_to_be_on_time`,
    whenever the buyer is short, though it isn't shown the funds.
11. **After `TIME_ZONE` is put back a day,** a sale that's paid for by one that settled "tomorrow"
    is `ready`, but its settlement gets `not_covered`.

Two more are as the owner has already decided. A promise of $5,000 that comes 90 days late raises a
`shortfall` from $20,000 to $33,000. And $500,000 that a purchase didn't need can never be promised
again, if its sale settles later on the same day.

## 2027-01-07, at 8602ee7

**No bug found.** I looked where the review above didn't, on the built server:
- 2,430 random agencies of 8 to 50 sales with many ties, checking `settles_with`, `settles_after`,
  `must_settle_together`, `held_up_by` and `holds_up` against each other and the money. No group
  that I settled could go with one sale left out, and finding every shortfall left nobody stuck.
- A real midnight in Adelaide while the server ran. Interest, statuses, notices and risks all
  turned over together.
- Data from a build of each of the three earlier formats, with live offers and idempotency keys,
  upgraded at once and by stages, with a kill at each. The build before credits refuses newer data.
- Over 100 copies of the data with one bit flipped, and the data removed or replaced while in use.
  Nothing was lost without a warning.
- 300 races of six requests each, among settlements, promises, funds, an extension, a correction
  and a termination.
- Lookalike and odd names, odd settings, the extremes of a contract, paging through 475 sales, and
  other people's page cursors.
- The largest agency in its slower shape, where sales fall short one after another. Its board took
  2.9 s, or up to 7.1 s with eight at once, and was the same after a kill.

### For the owner to decide
I saw each of these. None breaks a rule, and none is in the list above. The worst come first.

12. **The same contract can be entered twice, and its proceeds promised from each.** With Ash
    entered twice, its $730,000 was promised to both Birch and Cedar, and both were `ready`. So too,
    a loan of $365,000 that was sent twice without an idempotency key made a sale `ready`. Should a
    second open sale at one address, or an identical fund, be refused or flagged?
13. **A buyer who paid the deposit on time can owe a notice's costs.** A deposit notice with $330 of
    costs was entered, and then the agent entered the deposit, as received on its due date. The
    notice became `remedied`, and the sale was `stuck`, $330 short. Only the vendor's side can
    withdraw it. Should a payment that came before a notice was served cancel that notice?
14. **One client's proceeds can pay for another client's home.** A conveyancer who acts for Vera as
    vendor and for Zed as buyer promised Vera's $730,000 to Zed's purchase. Both sales settled, and
    the promise can't be withdrawn. Should a promise between different names need confirming?
15. **A mistyped extension can't be mended.** One side offered 2072 for 2027, and the other sent the
    same date back. An earlier date then gets `not_later`, a correction `extended`, and a settlement
    `not_due`. Should both sides be able to bring a date forward, or to settle early?
16. **Nor can a mistaken settlement or termination.** A sale that was 30 days late and $6,000 short
    was settled with `on` as its due date. The vendor's interest went, and the sale doesn't show
    when that was entered. Should the principal be able to reopen a sale?
17. **A remedied notice can be entered again.** A deposit notice of 20 days ago was remedied the
    next day, and that payment was later removed. Entered again, the same notice was `expired`, its
    $330 was owed twice, and the vendor got the deposit. Should a new notice have to be served after
    the last one on that ground ended?
18. **Recording more money can leave two buyers with more to find,** as README.md warns. In a swap
    where each was $20,000 short, a $5,000 fund moved both dates by 90 days, and the shortfalls to
    $33,000 and $21,000. Should waiting be judged for the whole circle?
19. **Weekends and holidays count.** A sale that was due on Saturday 26 December, with no grace,
    earned interest and allowed a default notice from the Sunday. Should such dates move to the next
    business day?
20. **A stranger can take a name that looks like someone else's.** "ann" with a Cyrillic first
    letter signed up beside "ann", and looks the same among a sale's representatives. An agent who
    pastes it from an email appoints the stranger. Should names that mix alphabets be refused?
21. **A principal who has left keeps full access.** A second principal, added through the settings,
    gets `is_principal` on dismissing the first, whose token still works. Should one be able to
    dismiss another?

NOTES.md also leaves out one way that an offer of an extension ends: a correction that changes the
settlement date ends it, and neither side is told.
