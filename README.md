# After the Auction

An HTTP service that tracks deposits and settlement dates after home auctions, and shows how one
late buyer holds up linked sales. One server is one agency. Its agents enter contracts and deposits,
and the parties' representatives record funds, including the proceeds of another sale. The service
says which sales can settle, which must settle together and which are stuck, with each one's
shortfall, interest and default notice date. Once a notice is served it keeps the deadline, warns
the sales at risk, and says who gets the deposit if the sale is terminated.

## Running it

    stet build
    PRINCIPAL_NAME=pat PRINCIPAL_PASSWORD='a long password' tmp/main

The first start makes that account, the agency's principal, and later starts leave its password as
it is. The other settings are `HOST` (127.0.0.1), `PORT` (8080), `HOSTS` (the names that it answers
to), `DATA` (the folder `data`) and `TIME_ZONE` (Australia/Sydney).

Here Ann acts for someone who has sold 1 Ash St and bought 2 Birch St, and Bob for the buyer of Ash
St, whose loan is five days late. It needs curl and jq.

```sh
api() { curl -s -X "$2" "127.0.0.1:8080$3" -H "Authorization: Bearer $1" ${4:+--json} ${4:+"$4"}; }
account() { curl -s "127.0.0.1:8080/$1" -d "name=$2&password=a+long+password" | jq -r .token; }
pat=$(account login pat) ann=$(account join ann) bob=$(account join bob)

sale() {
  api $pat POST /sales '{"address": "'"$1"'", "vendor": "'"$2"'", "buyer": "'"$3"'",
    "price": 800000, "deposit": 70000, "contract_date": "2026-12-12", "deposit_due": "2026-12-14",
    "settlement_date": "2030-03-11", "late_interest_percent": 10, "grace_days": 2}' | jq -r .id
}
ash=$(sale "1 Ash St" Vera Bill) birch=$(sale "2 Birch St" Walt Vera)

{
  api $pat POST /sales/$ash/deposits '{"amount": 70000, "received_on": "2026-12-12"}'
  api $pat POST /sales/$birch/deposits '{"amount": 70000, "received_on": "2026-12-12"}'
  api $pat PUT /sales/$ash/representatives/bob '{"side": "buyer"}'
  api $pat PUT /sales/$ash/representatives/ann '{"side": "vendor"}'
  api $pat PUT /sales/$birch/representatives/ann '{"side": "buyer"}'
  api $bob POST /sales/$ash/funds '{"source": "Loan", "amount": 735000, "available_on": "2030-03-16"}'
  api $ann PUT /sales/$ash/proceeds '{"net": 730000}'
  api $ann PUT /sales/$ash/promises/$birch '{"amount": 730000}'
} > /dev/null

api $ann GET /sales/$birch | jq .outlook
```

Birch St is `stuck`: it's held up by Ash St's late funds until 16 March, and by then it owes $1,000
of interest that nothing covers.

## Routes

Bodies are JSON. Amounts are dollars with up to two places, and dates are like `2027-03-10`. A
change to a sale replies with that sale. Send an `idempotency-key` header to retry a write safely. A
refusal is like `{"error": "already_promised", "message": "…"}`.

| Route | Who | Body, or what it does |
|-|-|-|
| `POST /join`, `/login` | Anyone | `name`, which can't be an email address, and `password`. Replies with a bearer `token`, which `POST /logout` ends |
| `POST /password` | Signed in | `old_password`, `new_password`. Replies as `/login` does, and ends all of the caller's earlier tokens. A wrong old one gets 403, and a new one that `/join` would refuse gets 400 |
| `PUT`, `DELETE /agents/:name` | Principal | Appoints or dismisses an agent. A dismissal also removes them as a representative from every sale, open or ended, which ends their offers |
| `POST /sales` | Agent | The contract, as above. `grace_days` is 0 if it's left out, and `remedy_days` (1 to 365) is 14 |
| `PUT /sales/:id/contract` | Agent | The same, to correct it |
| `PUT`, `DELETE /sales/:id/representatives/:name` | Agent | `side`: `buyer` or `vendor` |
| `POST /sales/:id/deposits`, `DELETE …/:deposit_id` | Agent | `amount`, `received_on` |
| `POST /sales/:id/funds`, `PUT`, `DELETE …/:fund_id` | Buyer's side | `source`, `amount`, `available_on` |
| `PUT /sales/:id/proceeds` | Vendor's side | `net`: what the sale leaves after its mortgage and costs, and before any credit |
| `PUT /sales/:id/credit` | Vendor's side | `amount` that the buyer is allowed at settlement. It replaces any earlier credit, and 0 removes it |
| `PUT`, `DELETE /sales/:id/promises/:to` | Vendor's side | `amount` of the proceeds, toward a sale whose buyer the caller also acts for |
| `PUT`, `DELETE /sales/:id/extension` | Either side | `settlement_date`. It's an offer until the other side sends the same date. Each of the sale's `extensions` then names the two in `agreed_by`, like `{"buyer": "bob", "vendor": "ann"}` |
| `POST /sales/:id/notices`, `DELETE …/:notice_id` | Vendor's side | `ground` (`deposit` or `settlement`), `served_on`, and `costs`, which is 0 if it's left out. It may be refused as `in_the_future`, `too_early`, `already_served` or `too_many` |
| `POST /settlements` | Agent | `sales`, which settle all together or not at all, and optionally the past day `on` |
| `POST /sales/:id/termination` | Agent | `reason`: `default`, which takes an expired notice, or `rescinded`. The sale's `termination` then has the `reason`, the day `on`, and `deposit_to`: `vendor` or `buyer`. It's null for other sales, and for those terminated before reasons were kept |
| `GET /sales?from=&limit=` | Signed in | A page of the caller's sales. `next` is the next page's `from` |
| `GET /sales/:id` | Agent, either side | The sale, with what's `owed` today, its `default_notices`, its `served_notices` and its `outlook` |
| `GET /board` | Agent | Every open sale by status, with `settle_today` in order, `must_settle_together`, `endangered` and `at_risk` |
| `GET /sales/:id/chain?late_until=` | Agent | The board for one chain. With a date, what would happen if this buyer were that late |
| `GET /healthz` | Anyone | Whether the server is up |

A new sale gets `duplicate` if another that isn't terminated has the same `contract_date` and
`address`, ignoring letter case and leading, trailing or repeated spaces. So does a correction that
would make a sale match another that it didn't match before. An address that's spelled another way,
such as "Street" for "St", isn't caught. Nor is a fund that's entered twice.

A correction is for a slip in typing, and flags no linked sale. If the parties have moved the
settlement date, it goes in as an extension.

A promise whose sale has settled by the day that the purchase does is spent, even if the purchase
didn't need it. So withdraw it before settling on a bridging loan, or that money can never be
promised again.

The `credit` in what's `owed` comes off its `total`, and off what's `unpromised` of the proceeds. It
can't be more than the price less the contract's deposit, and a credit or a correction that would
make it so gets `over_price`. A credit or a `net` that would leave less than has been promised gets
`already_promised`, so lower the promise first.

Each of `served_notices` has its `id`, `ground`, `served_on`, `costs`, `remedy_by` and `status`.
It's `running` through `remedy_by` and `expired` after that, until it's `remedied` or `withdrawn`.
Unless it's withdrawn, its `costs` are part of what's `owed`, and a correction that would make it
early gets `notice_served`. A correction moves a standing notice's `remedy_by` to `served_on` plus
the corrected `remedy_days`, if that's later.

A deposit notice is `withdrawn` when a payment or a correction leaves the whole deposit received
before its `served_on`, even if it was `remedied`. If any of it came on that day or later, paying it
only remedies the notice, whose costs are still owed.

Entering a settlement notice ends an offer of an extension from the vendor's side, which may make
another. An offer from the buyer's side stays, and a deposit notice ends no offer.

An open sale's `outlook` has:

| Field | Meaning |
|-|-|
| `status` | `ready` today, `on_track` for its date, `delayed` to a later one, or `stuck` on what's recorded |
| `earliest_date`, `interest` | When it can settle, and the interest by then. If it's stuck, that's once the shortfalls are found. It waits for a later fund of its own only if that leaves less to find, interest included. Promises count however late they come, even if the interest costs more |
| `shortfall` | What its buyer is missing on that day, even if every promise to them is kept |
| `needed_to_be_on_time` | The least extra money that would let it settle on its date, or today if that has passed. It counts the proceeds of sales that could then settle with it, if no other buyer finds more. It's null for the buyer whom `late_until` makes late, which is when that's after both today and their settlement date |
| `settles_with`, `settles_after` | The sales that must settle at the same moment, and those that pay for it first |
| `held_up_by`, `holds_up` | Where its trouble starts (`short`, `funds_late`, `due_later`, `extended` or `terminated`), and whom it holds up |
| `endangered_by`, `endangers` | The same, for extensions alone. An offer shows whom it `would_endanger` |
| `at_risk_from` | The sales that will miss a standing notice, being stuck or able to settle only after its `remedy_by`. It looks at this sale and every open one that pays toward it, directly or through others |

Waiting for a fund is judged for each buyer alone, and never for a circle as a whole. So where sales
pay for each other, one buyer's wait can make another's later fund worth waiting for. Recording a
fund can then give both a later date and a larger `shortfall` than if neither had waited.

The limits are 2,000 open sales, 50 of them in one chain, and $1 billion in one amount. A sale has
up to 20 each of representatives, deposit payments, funds, notices, promises made and promises
received, and 100 extensions. NOTES.md has the finer rules.

## What's proved, and what isn't

The proofs cover requests that don't panic, and take the store's word for its tables and indexes.
They go by what's recorded, such as a fund, the net proceeds or the day that a notice was served. A
side is whoever is appointed for it, and an agent may appoint anyone, even themselves.

Some steps around every rule are only tested: letting the caller in, reading their request, and
passing on today's date. So is putting the answer in a reply, apart from `status`, `earliest_date`
and `at_risk_from`. A rule that says "on every route" is proved of every change that's stored.

Proved of money:
- A sale's promises never add up to more than its net proceeds less its credit. That rule refuses no
  promise that fits.
- On every route, no change gives a sale the address and contract date of another, unless one of
  them is terminated. Which addresses count as the same, and that no other contract is refused, are
  only tested.
- On every route, a sale is recorded as settled only if it's paid for. Its deposits, the funds
  available by that day and the promises of the sales settled by then must cover what it costs.
  That's its price, its interest and the costs of its notices that aren't withdrawn, less its
  credit.
- A settlement is accepted just when its day has come, and each of its sales is open, due and paid
  for. It can't be dated before a deposit payment, or before a notice that isn't withdrawn.
- A credit leaves the buyer exactly that much less to bring, on any day, and changes nothing else
  that's stored of the sale. It's refused just when the sale has ended, it's more than the price
  less the deposit, or it would cut into what's been promised.
- Interest is the rate on what was unpaid on each late day, rounded once. It's nothing until the
  settlement date has passed, and never more than the rate on the whole price, to the nearest cent.

Proved of the forecast, on a sale and on any board without `late_until`. This supposes that no
settlement is dated after today, which can happen only if the clock or the time zone is put back.
- A sale is `ready` exactly when its settlement today, alone or with others, would be accepted.
- If each sale that isn't stuck settled on its `earliest_date`, none would be a cent short. From
  today on, none could settle sooner. It's `on_track` or `delayed` according to that date.
- A `stuck` sale couldn't settle on any day from today, in any order.
- `GET /board` leaves out no open sale.
- `at_risk_from` has every open sale that will miss a notice, out of that sale and those that pay
  toward it, directly or through other open sales. It has no sale that won't miss one. That it has
  no others and none twice, and a board's `at_risk`, are only tested.

For three other parts of the forecast, just one step is proved:
- Sales that aren't stuck are put in groups that can settle in their order, and no part of a group
  could go first. A stuck sale's group is only tested. So is turning the groups into `settle_today`,
  `settles_with`, `settles_after` and `must_settle_together`.
- Given a day and what each sale needs on it, the extra money that's worked out for one of them
  would let it settle, and no less would. Choosing that day and those needs for
  `needed_to_be_on_time` is only tested.
- Whether a later day would leave a buyer less to find is worked out exactly. That a stuck sale
  waits just when one would is only tested.

Proved of notices and terminations:
- A default notice is allowed on a day exactly when an open sale's settlement or deposit is then
  late by more than its days of grace. But once the deposit has been paid, no deposit notice can be
  entered, not even one that was served before the payment.
- A notice is refused just when it isn't allowed in that way, its day is still to come, one stands
  on that ground, or there are 20.
- On every route, a notice gives the `remedy_days` that the contract had when it was entered. It
  keeps its `served_on` and costs, and never stands again once it has ended. Its `remedy_by` moves
  only while it stands, only later, and only to the day that the contract then gives.
- A correction leaves every standing notice at least the corrected `remedy_days`.
- On every route, a change that enters a settlement notice leaves no offer from the vendor's side.
  Entering a notice ends no other offer.
- On every route, no change leaves a notice that isn't withdrawn dated before the days of grace
  ended, or a deposit notice standing with no deposit owing.
- On every route, a change to the payments or the contract withdraws each deposit notice if the
  whole deposit then came before it was served.
- On every route, the vendor is recorded as getting the deposit only if the sale is terminated after
  the `remedy_by` of a notice that stands.
- An open sale can always be rescinded, and can be terminated for default whenever a notice has
  expired.

Proved of extensions:
- A sale's settlement date is its latest extension's, or else its contract's.
- An open sale is extended when both sides name the same later date that hasn't passed, up to 100
  times. That withdraws a standing settlement notice, and no other.
- On every route, an extension is to the date that the other side offered, and changes no other sale
  and no earlier extension.
- On every route, a new extension names the representative whose offer stood and the one who
  accepted it, one for each side. That the first still acts for their side is checked each time.

Proved of who changes and sees what:
- On every route, agents and the two sides each change only their own parts of a sale. Only the
  vendor's side gives a credit or makes a promise. That whoever promises also acts for the buyer who
  gets the money is only tested.
- On every route, only the vendor's side serves or withdraws a notice, unless an extension withdraws
  it, or a deposit that all came before it was served.
- On every route, a sale that has ended stays as it was, credit included, apart from its net
  proceeds, promises and representatives. A promise that paid for a sale stays as it was.
- The sale that a representative is shown tells nothing of the other side's funds, net proceeds or
  promises. It tells nothing of another sale, beyond what that has promised their own buyer. This
  leaves out `outlook` and `would_endanger`, which do tell of those things.
- Someone with no part in a sale gets the same answer whatever sales there are.

Those last two aren't about agents, who see everything. That nobody else is told who acts in other
sales is only tested, as are the list of sales and the refusals of writes.

Checked as the server runs, on every change: no deposit is overpaid, net proceeds are never more
than the price, a credit is never more than the price less the deposit, and a dismissal leaves the
agent no appointment.

Only tested:
- Which day it is at the agency, that a board lists no sale twice, and that whoever can sign up can
  be appointed.
- Shortfalls, a stuck sale's date, `needed_to_be_on_time`, the causes of a hold-up, the flags, which
  sales a chain's board has, and all that it says with `late_until`. They're compared with a slow
  model, through generated histories of up to six stored sales. Those have unequal prices, rates and
  promises, unpaid and late deposits, small late funds, offers, extensions, settlements,
  terminations, notices, credits, corrections and days that pass. The model also says which changes
  are refused, which offers stand, and what each notice's status is.
- Through the same histories: that an extension flags every sale that it leaves worse off, as its
  offer said it would, apart from a stuck one that's hurt only by a fund that's now worth waiting
  for. Sales which aren't stuck can settle in the order that they're told, and
  `must_settle_together` agrees with each sale's row. A stuck sale needs only its shortfall and the
  sales that it's told of, and outside a circle, recording another fund never raises that shortfall.
- That no route tells one side about the other's funds or net proceeds, or about a linked sale's
  details, beyond what NOTES.md says that a forecast and two refusals tell. Each side of two linked
  sales tries every route, with the secrets and without them. Two of them do so again, after the
  first sale has settled or been terminated.
- That a dismissal ends the agent's offers, and leaves other people's appointments.
- That a new password ends the old one and every earlier token, even after a restart, for a login
  at the same moment, and for a request that's repeated under its idempotency key.
- That data from before there were notices or credits, or with a contract entered twice, opens as
  it was.
- Requests that race, and what survives a crash or a full disk.

## The code

src/sale.stet, notices.stet and proceeds.stet have one sale's rules. src/groups.stet, forecast.stet,
holdups.stet, risks.stet and outlook.stet work out a chain, in that order. src/state.stet and
links.stet have the stored data and its rules, and chains.stet gathers a chain from it.
src/access.stet says who may do what, and src/routes/ has the routes.

src/readiness.stet and privacy.stet state what's proved of the replies, and src/proofs/ has the
lemmas. src/model.tests is the slow model, and history.tests generates the histories.
