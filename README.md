# After the Auction

An HTTP service that tracks deposits and settlement dates after home auctions, and shows how one
late buyer holds up linked sales. One server is one agency. Its agents enter contracts and deposits,
and the parties' representatives record funds, including the proceeds of another sale. The service
says which sales can settle, which must settle together and which are stuck, with each one's
shortfall, interest and default notice date.

## Running it

    stet build
    PRINCIPAL_NAME=pat PRINCIPAL_PASSWORD='a long password' tmp/main

The first start makes that account, the agency's principal. The other settings are `HOST`
(127.0.0.1), `PORT` (8080), `HOSTS` (the names that it answers to), `DATA` (the folder `data`) and
`TIME_ZONE` (Australia/Sydney).

Here Ann acts for someone who has sold 1 Ash St and bought 2 Birch St, and Bob for the buyer of Ash
St, whose loan is five days late. It needs curl and jq.

```sh
api() { curl -s -X "$2" "127.0.0.1:8080$3" -H "Authorization: Bearer $1" ${4:+--json} ${4:+"$4"}; }
account() { curl -s "127.0.0.1:8080/$1" -d "name=$2&password=a+long+password" | jq -r .token; }
pat=$(account login pat) ann=$(account join ann) bob=$(account join bob)

sale() {
  api $pat POST /sales '{"address": "'"$1"'", "vendor": "'"$2"'", "buyer": "'"$3"'",
    "price": 800000, "deposit": 70000, "contract_date": "2026-12-12", "deposit_due": "2026-12-14",
    "settlement_date": "2030-03-11", "late_interest_percent": 10, "grace_days": 2}' | jq -r .id
}
ash=$(sale "1 Ash St" Vera Bill) birch=$(sale "2 Birch St" Walt Vera)

{
  api $pat POST /sales/$ash/deposits '{"amount": 70000, "received_on": "2026-12-12"}'
  api $pat POST /sales/$birch/deposits '{"amount": 70000, "received_on": "2026-12-12"}'
  api $pat PUT /sales/$ash/representatives/bob '{"side": "buyer"}'
  api $pat PUT /sales/$ash/representatives/ann '{"side": "vendor"}'
  api $pat PUT /sales/$birch/representatives/ann '{"side": "buyer"}'
  api $bob POST /sales/$ash/funds '{"source": "Loan", "amount": 735000, "available_on": "2030-03-16"}'
  api $ann PUT /sales/$ash/proceeds '{"net": 730000}'
  api $ann PUT /sales/$ash/promises/$birch '{"amount": 730000}'
} > /dev/null

api $ann GET /sales/$birch | jq .outlook
```

Birch St is `stuck`: it's held up by Ash St's late funds until 16 March, and by then it owes $1,000
of interest that nothing covers.

## Routes

Bodies are JSON. Amounts are dollars with up to two places, and dates are like `2027-03-10`. A
change to a sale replies with that sale. Send an `idempotency-key` header to retry a write safely. A
refusal is like `{"error": "already_promised", "message": "…"}`.

| Route | Who | Body, or what it does |
|-|-|-|
| `POST /join`, `/login` | Anyone | `name`, `password`. Replies with a bearer `token`, which `POST /logout` ends |
| `PUT`, `DELETE /agents/:name` | Principal | Appoints or dismisses an agent |
| `POST /sales` | Agent | The contract, as above. `grace_days` is 0 if it's left out |
| `PUT /sales/:id/contract` | Agent | The same, to correct it |
| `PUT`, `DELETE /sales/:id/representatives/:name` | Agent | `side`: `buyer` or `vendor` |
| `POST /sales/:id/deposits`, `DELETE …/:deposit_id` | Agent | `amount`, `received_on` |
| `POST /sales/:id/funds`, `PUT`, `DELETE …/:fund_id` | Buyer's side | `source`, `amount`, `available_on` |
| `PUT /sales/:id/proceeds` | Vendor's side | `net`: what the sale leaves after its mortgage and costs |
| `PUT`, `DELETE /sales/:id/promises/:to` | Vendor's side | `amount` of the proceeds, toward a sale whose buyer the caller also acts for |
| `PUT`, `DELETE /sales/:id/extension` | Either side | `settlement_date`. It's an offer until the other side sends the same date |
| `POST /settlements` | Agent | `sales`, which settle all together or not at all, and optionally the past day `on` |
| `POST /sales/:id/termination` | Agent | Ends a sale without settling it |
| `GET /sales?from=&limit=` | Signed in | A page of the caller's sales. `next` is the next page's `from` |
| `GET /sales/:id` | Agent, either side | The sale, with what's `owed` today, its `default_notices` and its `outlook` |
| `GET /board` | Agent | Every open sale by status, with `settle_today` in order, `must_settle_together` and `endangered` |
| `GET /sales/:id/chain?late_until=` | Agent | The board for one chain. With a date, what would happen if this buyer were that late |
| `GET /healthz` | Anyone | Whether the server is up |

An open sale's `outlook` has:

| Field | Meaning |
|-|-|
| `status` | `ready` today, `on_track` for its date, `delayed` to a later one, or `stuck` on what's recorded |
| `earliest_date`, `interest` | When it can settle, and the interest by then. If it's stuck, that's once the shortfalls are found |
| `shortfall` | What its buyer is missing on that day, even if every promise to them is kept |
| `needed_to_be_on_time` | The least extra money that would let it settle on its date, or today if that has passed. It counts the proceeds of sales that could then settle with it, if no other buyer finds more |
| `settles_with`, `settles_after` | The sales that must settle at the same moment, and those that pay for it first |
| `held_up_by`, `holds_up` | Where its trouble starts (`short`, `funds_late`, `due_later`, `extended` or `terminated`), and whom it holds up |
| `endangered_by`, `endangers` | The same, for extensions alone. An offer shows whom it `would_endanger` |

The limits are 2,000 open sales, 50 of them in one chain, and $1 billion in one amount. A sale has
up to 20 each of representatives, deposit payments, funds, promises made and promises received, and
100 extensions. NOTES.md has the finer rules, and the questions that the brief left open.

## What's proved, and what isn't

Proved:
- A sale's promises never add up to more than its net proceeds, and that rule refuses no promise
  that fits.
- Given what each sale needs on a day, none of those found able to settle is a cent short, and none
  that could settle, alone or with others, is left out. What a sale needs is its price and interest,
  less its deposits and the funds available by then. Gathering a chain, following it through the
  days and splitting it into groups are only tested.
- Given which sales are due on a day and what each needs, the extra money that one of them is told
  to find would let it settle, alone or with others, and no less would. Choosing that day and those
  needs for `needed_to_be_on_time` is only tested.
- Interest is nothing until the settlement date has passed, and never more than the rate on the
  whole price, to the nearest cent. Its exact amount is only tested.
- A default notice is allowed exactly when an open sale's settlement, or its unpaid deposit, is late
  by more than its days of grace.
- On every route: an extension is to the date that the other side offered, and changes no other
  sale; a sale that has ended stays as it was, apart from its proceeds; a promise that paid for a
  sale stays as it was; and agents and the two sides each change only their own parts of a sale.

Checked as the server runs, on every change: a sale is recorded as settled only if it's paid for, no
deposit is overpaid, and net proceeds are never more than the price.

Only tested:
- The forecast and the groups, against slow models that try every set of sales on every day.
- That every late sale is given a cause, that finding the shortfalls frees a chain, and that an
  extension flags every sale that it leaves worse off, all on generated chains.
- The flags on every day, before and after the dates pass, against a slow model. That a sale is on
  time with `needed_to_be_on_time` more, and not with a cent less. Both are on generated chains,
  with extensions and `late_until`. No amount helps the buyer whom `late_until` makes late.
- Who may see what, requests that race, and what survives a crash or a full disk.

## The code

src/sale.stet and src/proceeds.stet have one sale's rules. src/groups.stet, forecast.stet,
holdups.stet and outlook.stet work out a chain, in that order. src/state.stet and links.stet have
the stored data and its rules, src/access.stet says who may do what, and src/routes/ has the routes.
