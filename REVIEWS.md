# Reviews

## 2027-01-07, at 3dd0e5a

**No bug found.** I tried these on the built server:
- 857 random histories of 2 to 12 linked sales, against a day-by-day model of my own. It checked
  statuses, dates, interest, shortfalls, `needed_to_be_on_time` to the cent, risks, flags,
  `late_until`, and that `settle_today` can be followed.
- Odd amounts, dates, names, fields and page cursors, and README.md's example.
- A stranger, the wrong side, a removed representative, repeats under one idempotency key, and a
  credit racing four promises.
- Kills while writing, a second server on the same data, a linked data folder, files cut short, a
  changed time zone, and data from the first build. Nothing was lost without a warning.
- The largest agency: 2,000 sales in 40 full chains, with 20 each of deposits, funds and promises.
  Its board took 2.8 s, and a change to one such chain 0.2 s.

### For the owner to decide
I saw each of these. None breaks a rule, but each could hurt someone. The worst come first. The sale
is as in TICKET.md: $800,000, with a $70,000 deposit and $200 of interest a day.

1. **A buyer can lose the deposit on a notice that the service never showed as running.** On a sale
   30 days late and `ready`, the vendor's side entered a notice as served 15 days ago. It was
   `expired` at once, and a termination for `default` went through. Nothing records the day on which
   a notice was entered. Should that be kept and shown?
2. **A mistyped `remedy_days` outlasts its correction.** A notice was served 2 days ago, with 1
   entered for 14. After the contract was corrected to 14, the termination still gave the vendor the
   deposit, 12 days before the contract's time ran out. Only the vendor's side can mend that, by
   withdrawing the notice. Should such a correction, or that termination, be refused?
3. **The vendor's side can take back a credit on a notice's last day.** Removing one of $2,000 made
   a `ready` sale `stuck`, and its settlement was refused. Nothing shows that there was a credit.
   Should lowering one take the buyer's agreement, or leave a record?
4. **Access that someone gave themselves outlasts them.** A dismissed agent who had appointed
   herself for a vendor could still give a credit of $730,000. An agent who was appointed before the
   principal changed her password stays one, and no route lists the agents, so a thief's account
   can't be found. Should there be such a list, and should a dismissal end appointments?
5. **One agent can agree an extension for both sides,** by signing up a second name and appointing
   both. That forgives the interest. `agreed_by` shows the two names, but not who appointed them.
6. **A correction that leaves out `grace_days` and `remedy_days` resets them to 0 and 14.** Mending
   an address that way, on a sale 3 days late with 7 days of grace, allowed a default notice at
   once. Should a correction have to give both?
7. **A correction to the price leaves `net` as it was.** After $880,000 was corrected to $800,000, a
   `net` of $500,000 could all still be promised. Should the vendor's side have to confirm it?
8. **A deposit notice can't be entered once the deposit has been paid.** One served 5 days ago, on a
   deposit that was overdue until yesterday, gets `too_early`, so its $330 of costs are never owed.
   Entered before the payment, they would be. The ticket on notices asks for this refusal.
9. **An old offer can undo a notice.** The vendor's side offered an extension, and then entered a
   notice that had expired. The buyer's side accepted the offer, which withdrew the notice and
   forgave $6,550 of interest and costs. Should serving a notice end the vendor's offer?
10. **The vendor's side can work out the buyer's money** from `shortfall` or `needed_to_be_on_time`,
    whenever the buyer is short, though it isn't shown the funds.
11. **After `TIME_ZONE` is put back a day,** a sale that's paid for by one that settled "tomorrow"
    is `ready`, but its settlement gets `not_covered`.

Two more are as the owner has already decided. A promise of $5,000 that comes 90 days late raises a
`shortfall` from $20,000 to $33,000. And $500,000 that a purchase didn't need can never be promised
again, if its sale settles later on the same day.
