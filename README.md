# After the Auction

After a home is auctioned, the agency has to see the sale through to settlement, the day when money
and ownership change hands. Many buyers pay with the proceeds of a home that they've sold, so one
late buyer can hold up several sales. This HTTP service keeps each sale's dates and money, and says
which sales can settle, which must settle together and which are stuck. It also works out each
shortfall, the late interest, and when a default notice may be issued.

One server is one Australian agency, and three kinds of people use it:
- The **principal** runs the agency, and appoints its agents.
- **Agents** enter contracts and deposits, appoint each sale's representatives, and record how each
  sale ends. They see every sale.
- **Representatives**, such as conveyancers, act for the buyer's side or the vendor's side of a
  sale. They record their own side's money, and see only the sales that they act in.

A buyer pays with **funds**, such as savings or a loan, and with promises. A **promise** sets aside
some of one sale's proceeds to pay for another. The open sales that promises join make a **chain**.

## Running it

Build the server and start it. The first start makes the principal's account, and later starts leave
its password as it is.

```sh
stet build
PRINCIPAL_NAME=pat PRINCIPAL_PASSWORD='a long password' tmp/main
```

The other settings are `HOST` (127.0.0.1), `PORT` (8080), `HOSTS` (the names that it answers to),
`DATA` (the folder `data`) and `TIME_ZONE` (Australia/Sydney).

In this example, Vera has sold 1 Ash St and bought 2 Birch St, and both are due to settle on
11 March 2030. Ann acts for her, and promises Ash's proceeds to Birch. Bob acts for Ash's buyer,
whose loan will be five days late. Run it in a second terminal, on a new server. It needs curl and
jq.

```sh
api() { curl -s -X "$2" "127.0.0.1:8080$3" -H "Authorization: Bearer $1" ${4:+--json} ${4:+"$4"}; }
account() { curl -s "127.0.0.1:8080/$1" -d "name=$2&password=a+long+password" | jq -r .token; }
pat=$(account login pat) ann=$(account join ann) bob=$(account join bob)

sale() {
  api $pat POST /sales '{"address": "'"$1"'", "vendor": "'"$2"'", "buyer": "'"$3"'",
    "price": 800000, "deposit": 70000, "contract_date": "2026-12-12", "deposit_due": "2026-12-14",
    "settlement_date": "2030-03-11", "late_interest_percent": 10, "grace_days": 2}' | jq -r .id
}
ash=$(sale "1 Ash St" Vera Bill) birch=$(sale "2 Birch St" Walt Vera)

{
  api $pat POST /sales/$ash/deposits '{"amount": 70000, "received_on": "2026-12-12"}'
  api $pat POST /sales/$birch/deposits '{"amount": 70000, "received_on": "2026-12-12"}'
  api $pat PUT /sales/$ash/representatives/bob '{"side": "buyer"}'
  api $pat PUT /sales/$ash/representatives/ann '{"side": "vendor"}'
  api $pat PUT /sales/$birch/representatives/ann '{"side": "buyer"}'
  api $bob POST /sales/$ash/funds '{"source": "Loan", "amount": 735000, "available_on": "2030-03-16"}'
  api $ann PUT /sales/$ash/proceeds '{"net": 730000}'
  api $ann PUT /sales/$ash/promises/$birch '{"amount": 730000}'
} > /dev/null

api $ann GET /sales/$birch | sed "s/$ash/Ash/g; s/$birch/Birch/g" | jq -r '.outlook |
  "\(.status) until \(.earliest_date), and short by $\(.shortfall | floor)",
  (.held_up_by[] | "held up by \(.sale): \(.reason)")'
```

It prints this, with names in place of the sales' ids:

```text
stuck until 2030-03-16, and short by $1000
held up by Birch: short
held up by Ash: funds_late
```

Birch has to wait for Ash's loan until 16 March. By then Vera owes $1,000 of interest, which nothing
covers.

## Routes

Bodies are JSON. Amounts are dollars with up to two places, and dates are like `2027-03-10`. A
change to a sale replies with that sale, and a refusal is like
`{"error": "already_promised", "message": "…"}`. Send an `idempotency-key` header to retry a write
safely. `GET /healthz` tells anyone whether the server is up. NOTES.md has the finer rules.

An agency can have 2,000 open sales, with 50 in one chain, and an amount can be up to $1 billion. A
sale can have 100 extensions, and 20 each of representatives, deposit payments, funds, notices,
promises made and promises received. One more gets `too_many`.

### People

| Route | Who | What it takes or does |
|-|-|-|
| `POST /join`, `/login` | Anyone | It takes a `name`, which can't be an email address, and a `password`. It replies with a bearer `token`. |
| `POST /logout` | Signed in | It ends that token, and no other. |
| `POST /password` | Signed in | It takes `old_password` and `new_password`, ends all of the caller's tokens, and replies as `/login` does. A wrong old one gets 403, and a new one that `/join` would refuse gets 400. |
| `PUT`, `DELETE /agents/:name` | Principal | It appoints or dismisses an agent. A dismissal also removes them as a representative from every sale, open or ended. |
| `PUT`, `DELETE /sales/:id/representatives/:name` | Agent | It appoints someone for a `side`, `buyer` or `vendor`, or removes them. Agents may appoint anyone, even themselves. |

A name goes to whoever signs up with it first. A name that only looks like another, say with a
Cyrillic letter, is a different person's. So hear a name from its owner before you appoint it.

### Contracts and deposits

| Route | Who | What it takes or does |
|-|-|-|
| `POST /sales` | Agent | It takes a contract, as in the example. `grace_days` is 0 if it's left out, and `remedy_days` (1 to 365) is 14. |
| `PUT /sales/:id/contract` | Agent | It takes the same, and corrects a slip in typing. |
| `POST /sales/:id/deposits`, `DELETE …/:deposit_id` | Agent | It records a payment's `amount` and `received_on`, or removes it. |

A new sale gets `duplicate` if another that isn't terminated has the same `contract_date` and
`address`, ignoring letter case and spare spaces. So does a correction that would make a sale match
another that it didn't match before. An address that's spelled another way, such as "Street" for
"St", isn't caught.

A correction replaces the whole contract, so a `grace_days` or `remedy_days` that's left out goes
back to 0 or 14. Correcting the price leaves `net` as it was. A correction needs neither side's
agreement and flags no linked sale, so if the parties have moved the date, use an extension.

### Funds, promises and credits

| Route | Who | What it takes or does |
|-|-|-|
| `POST /sales/:id/funds`, `PUT`, `DELETE …/:fund_id` | Buyer's side | It records a fund's `source`, `amount` and `available_on`, or revises or removes it. A fund that's entered twice isn't caught. |
| `PUT /sales/:id/proceeds` | Vendor's side | It takes `net`, which is what the sale leaves after its mortgage and costs, and before any credit. |
| `PUT`, `DELETE /sales/:id/promises/:to` | Vendor's side | It promises an `amount` of the proceeds to another sale, or withdraws that. |
| `PUT /sales/:id/credit` | Vendor's side | It allows the buyer an `amount` at settlement. That replaces any earlier credit, and 0 removes it. |

Whoever makes a promise must also act for the buyer who gets it. Nothing checks that the promise's
vendor and buyer are the same client.

A promise is spent in full if its sale settled by the day that the purchase did, even later that day
or by a settlement that's entered afterward. That's so even if the purchase didn't need it. So
withdraw it before settling on a bridging loan, or that money can never be promised again.

A credit comes off the `total` that's `owed`, and off what's `unpromised` of the proceeds. A credit
or a correction gets `over_price` if the credit would be more than the price less the contract's
deposit. A credit or a `net` that would leave less than has been promised gets `already_promised`.

### Extensions

| Route | Who | What it takes or does |
|-|-|-|
| `PUT`, `DELETE /sales/:id/extension` | Either side | It offers a later `settlement_date`, or ends the offer. |

An offer takes effect when the other side sends the same date. Each of the sale's `extensions` names
the two people in `agreed_by`, like `{"buyer": "bob", "vendor": "ann"}`. An agreed extension can't
be brought forward: an earlier date gets `not_later`, a correction of the date gets `extended`, and
an earlier settlement gets `not_due`.

### Default notices

| Route | Who | What it takes or does |
|-|-|-|
| `POST /sales/:id/notices` | Vendor's side | It takes a `ground` (`deposit` or `settlement`), `served_on` and `costs`, which is 0 if it's left out. It may be refused as `in_the_future`, `too_early` or `already_served`. |
| `DELETE /sales/:id/notices/:notice_id` | Vendor's side | It withdraws any notice of an open sale. |

A sale's `default_notices` say when one may be issued, which is the day after the `grace_days` end.
Its `served_notices` each have an `id`, `ground`, `served_on`, `costs`, `remedy_by` and `status`. A
notice is `running` through `remedy_by`, which is `remedy_days` after it was served, and `expired`
after that. It **stands** in both cases, until it's `remedied` or `withdrawn`. The buyer owes its
costs unless it's withdrawn.

- Settling remedies a standing notice.
- A payment or a correction that leaves no deposit owing remedies a deposit notice. But if the whole
  deposit came before `served_on`, or is now $0, the notice is withdrawn, even if it was remedied.
  No deposit notice can be entered once the deposit is paid, not even one that was served before.
- An agreed extension withdraws a settlement notice. Entering a settlement notice ends an offer from
  the vendor's side, however new, and that side may make another. A buyer's offer stays. A deposit
  notice outlasts an extension, and ends no offer.
- Any correction moves `remedy_by` to `served_on` plus the corrected `remedy_days`, if that's later
  and the notice still stands afterward. Nothing else moves it.
- A correction gets `notice_served` if it would make a notice early, unless that notice is withdrawn
  already or by the same correction.

### Ending a sale

| Route | Who | What it takes or does |
|-|-|-|
| `POST /settlements` | Agent | It takes `sales`, which settle all together or not at all, and optionally the past day `on`. |
| `POST /sales/:id/termination` | Agent | It takes a `reason`, which is `default` or `rescinded`. |

A termination for `default` takes an expired notice on either ground, and the vendor gets the
deposit. A sale can be `rescinded` whatever its notices, and the buyer gets the deposit back. The
sale's `termination` then has the `reason`, the day `on` and `deposit_to`. It's null for other
sales. A sale that has ended can't be reopened.

### Reading sales and their forecast

| Route | Who | What it shows |
|-|-|-|
| `GET /sales?from=&limit=` | Signed in | It lists a page of 1 to 200 of the caller's sales. `next` is the next page's `from`. |
| `GET /sales/:id` | Agent, either side | It shows the sale, with what's `owed` today, its notices and, if it's open, its `outlook`. |
| `GET /board` | Agent | It lists every open sale by status, with `settle_today` in order, `must_settle_together`, `endangered` and `at_risk`. |
| `GET /sales/:id/chain?late_until=` | Agent | It shows the board for an open sale's chain. With a date, it supposes that this buyer is that late. |

| Field of `outlook` | Meaning |
|-|-|
| `status` | The sale is `ready` today, `on_track` for its date, `delayed` to a later one, or `stuck` on what's recorded. |
| `earliest_date`, `interest` | These say when it can settle, and the interest by then. For a stuck sale, that's once the shortfalls are found. |
| `shortfall` | This is what its buyer is missing on that day, even if every promise to them is kept. |
| `needed_to_be_on_time` | This is the least extra money that would let it settle on its date, or today if that has passed. It counts the proceeds of sales that could then settle with it, if no other buyer finds more. It's null for a buyer whose `late_until` is after both today and their date. |
| `settles_with`, `settles_after` | These sales must settle at the same moment, or pay for it first. |
| `held_up_by`, `holds_up` | These say where its trouble starts (`short`, `funds_late`, `due_later`, `extended` or `terminated`), and whom it holds up. |
| `endangered_by`, `endangers` | These say the same of extensions alone. An offer shows whom it `would_endanger`. |
| `at_risk_from` | These sales will miss a standing notice, being stuck or able to settle only after its `remedy_by`. It looks at this sale and every open one that pays toward it, directly or through other open sales. |

A stuck sale counts its promises however late they come, even if the interest costs more. From that
day, it waits for a later fund of its own only if that leaves less to find, interest included. On a
tie it doesn't. That's judged for each buyer alone, supposing that their promises are there by then.
So where sales pay for each other, one buyer's wait can make another's fund worth waiting for, and
recording a fund can give both a later date and a larger `shortfall`.

## Mending older data

Data from an earlier build opens as it was, so it may still have faults that can't arise today.
- An agent who was dismissed may have kept her appointments, and dismissing her again changes
  nothing. Make her an agent and dismiss her, or remove her from each sale.
- A notice may be short of time, which can lose a buyer the deposit. One that's wrongly `remedied`,
  since the deposit came before it, still has its costs. While the sale is open, sending its whole
  contract again, even unchanged, mends both.
- Copies of one contract can each still promise their proceeds, until you correct or terminate them.
- A vendor's offer from before a settlement notice can still be accepted, until either side ends it.

An older extension's `agreed_by` and an older sale's `termination` are null if they weren't kept.

## What's proved, and what's only tested

The proofs cover requests that don't panic, and take the store's word for its tables and indexes.
They go by what's recorded, such as a fund or the day that a notice was served, and a side is
whoever is appointed for it. Letting the caller in, reading their request and finding today's date
are only tested. So is putting the answer in a reply, apart from `status`, `earliest_date` and
`at_risk_from`.

These are proved of every change that's stored, whichever route makes it:
- A sale's promises never add up to more than its net proceeds less its credit.
- A sale settles only if its deposits, its available funds and the promises of sales settled by then
  cover its price, interest and notices' costs, less its credit.
- A sale that has ended stays as it was, apart from its net proceeds, promises and representatives.
  A promise that paid for a sale stays as it was.
- No change makes two sales share an address and a contract date, unless one is terminated. Which
  addresses count as the same is only tested.
- Agents and the two sides each change only their own parts of a sale. That whoever promises also
  acts for the buyer is only tested.
- An extension is to the date that the other side offered, names one person from each side, and
  changes no other sale and no earlier extension. That the offer's maker still acts for their side
  is checked each time.
- A new notice gives the contract's time to remedy. No notice loses time, changes its day or costs,
  or stands again once it has ended. No change makes one early, unless it's withdrawn, or leaves one
  standing for a deposit that's paid.
- A change to the payments or the contract withdraws a deposit notice if the whole deposit came
  before it. A new settlement notice leaves no offer from the vendor's side.
- The vendor gets the deposit only if the sale is terminated after a standing notice's `remedy_by`.

These are proved of one sale's sums and requests:
- Interest is the rate on what was unpaid on each day after the settlement date, as extended, and is
  rounded once. A credit leaves the buyer exactly that much less to bring.
- A notice is allowed exactly when an open sale's deposit or settlement is late by more than the
  days of grace. A correction leaves each standing notice at least the corrected `remedy_days`.
- A settlement, a credit, an extension, a notice or a termination that meets its rules isn't
  refused. The rule against promising twice refuses no promise that fits.

These are proved of the forecast, without `late_until`, so long as no settlement is dated after
today. That takes putting the clock or the time zone back.
- A sale is `ready` exactly when its settlement today, alone or with others, would be accepted. A
  `stuck` one couldn't settle on any day from today.
- If each sale that isn't stuck settled on its `earliest_date`, none would be a cent short, and none
  could settle sooner from today on.
- `GET /board` leaves out no open sale. `at_risk_from` leaves out no sale that belongs in it, and
  has none that won't miss a notice.

Of privacy, it's proved that the sale that a representative is shown tells nothing of the other
side's funds, net proceeds or promises. Nor does it tell of another sale, beyond what that has
promised their buyer. This leaves out `outlook` and `would_endanger`, which do tell of those things.
Someone who isn't an agent, and asks to see a sale that they have no part in, gets the same answer
whatever sales there are.

The server checks on every change that no deposit is overpaid, that net proceeds and a credit fit
the price, and that a dismissal leaves the agent no appointment.

Everything else is only tested:
- The rest of the forecast is compared with a slow model, through generated histories of up to six
  sales. That covers shortfalls, a stuck sale's date, `needed_to_be_on_time`, which sales settle
  together or in what order, hold-ups, flags and `late_until`, though some of their steps are
  proved. The model also says which changes are refused, and what becomes of each offer and notice.
- Each side of two linked sales tries every route, with the other's secrets and without them. It
  must learn no more than NOTES.md allows.
- Other tests cover passwords and tokens, the limits, older data, requests that race, and what
  survives a crash or a full disk.

`stet prove --thorough` and `stet test --thorough --scripts` check all of this.

## Where the code is

These are all in src/. The tests of `x.stet` are in `x.tests`.

| Files | What they have |
|-|-|
| contract, sale, notices, proceeds | These have one sale's rules. |
| groups, forecast, holdups, risks, outlook, board | These work out a chain and its board, in that order. |
| state, links, chains | These have the stored data, the changes that involve several sales, and how a chain is gathered. |
| rules, notice_rules | These say what every stored change must follow. `State.rules` in state.stet lists them, and state.tests breaks each one. |
| access, views | These say who may do what, and what a caller is shown. |
| main, routes/ | These have the server and its routes, which share routes/changes.stet. |
| readiness, privacy, proofs/ | These state what's proved of the replies, and have the lemmas. |
| scene.tests, samples.tests | These build sales for the tests, with a server and without one. |
| model.tests, history.tests | These are the slow model and the generated histories. |

The scripts in test/ run the built server, and one of them fills it with the largest chain.
