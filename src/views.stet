// What callers are shown of a sale. These have their own types, so that a field added to a stored
// row isn't sent by accident.
import json { Json }
import time { Date }
import server/store
import ./access { Viewer }
import ./contract { Contract }
import ./money { Aud }
import ./outlook { Outlook, Survey }
import ./readiness
import ./sale { Ground, NoticeStatus, Offer, Sale, Side, TerminationReason }
import ./state { Appointment, ByMember, Representative, State }

// `funds` and `promised_funds` are left out for the vendor's side, and `proceeds` for the buyer's.
// `settlement_date` is the contract's, as extended. Only an open sale has an `outlook`.
// `termination` is never left out, but may be null.
pub data SaleView {
  id: Text,
  today: Date,
  state: SaleState,
  termination: TerminationView??,
  contract: Contract,
  settlement_date: Date,
  extensions: List<ExtensionView>,
  extension_offer: OfferView?,
  deposit: DepositView,
  funds: List<FundView>?,
  promised_funds: List<PromiseView>?,
  proceeds: ProceedsView?,
  owed: Owed,
  outlook: Outlook?,
  default_notices: List<NoticeDayView>,
  served_notices: List<ServedNoticeView>,
  representatives: List<RepresentativeView>,
}

pub SaleView is Json

pub type SaleState = open | settled | terminated

pub fn state_of(sale: Sale) -> SaleState {
  match sale.outcome {
    :open => :open
    :settled(_) => :settled
    :terminated(_) => :terminated
  }
}

pub data TerminationView { reason: TerminationReason, on: Date, deposit_to: Side }

fn termination_view(sale: Sale) -> TerminationView? {
  :terminated(on) = sale.outcome else return none
  reason = try sale.terminated_for
  TerminationView { reason, on, deposit_to: reason.deposit_to }
}

pub data RepresentativeView { name: Text, side: Side }

// It's given just the one table, so that privacy.stet's proof can see that it reads no sale.
fn representative_views(
  representatives: store.Table<Appointment, Representative, store.InMemory, ByMember>,
  id: Str,
) -> List<RepresentativeView> {
  representatives.all()
    .under(id)
    .values()
    .map(it => RepresentativeView { name: it.name, side: it.side })
}

pub fn sale_view(state: State, viewer: Viewer, id: Str, today: Date) -> SaleView {
  claim if succeeds {
    if result.outlook is some(outlook) {
      readiness.is_true(outlook, state, id, today)
    } else {
      not state.has_open(id)
    }
  }

  // The offer is read from the chain, and it's the stored one.
  claim if succeeds and state.sales.row(id) is some(stored) and stored.is_open() {
    result.extension_offer?.side == stored.offer?.side
      and result.extension_offer?.settlement_date == stored.offer?.settlement_date
  }

  sale = access.sale(state, viewer, id, :see)
  survey = if sale.is_open() { some(Survey(state.chain(id), today)) } else { none }
  sees_funds = viewer.may(state, id, :see_funds)
  SaleView {
    id,
    today,
    state: state_of(sale),
    termination: some(termination_view(sale)),
    contract: sale.contract,
    settlement_date: sale.due(),
    extensions: sale.extensions.map(it => ExtensionView {
      settlement_date: it.settlement_date,
      agreed_on: it.agreed_on,
      agreed_by: it.agreed_by.map(names => AgreedByView {
        buyer: names.buyer,
        vendor: names.vendor,
      }),
    }),
    extension_offer: if survey is some(it) { offer_view(it, id) } else { none },
    representatives: representative_views(state.representatives, id),
    deposit: deposit_view(sale, today),
    owed: owed(sale, match sale.outcome {
      :open => today
      :settled(day) | :terminated(day) => day
    }),
    outlook: survey.map(it => it.outlook(it.position(id))),
    default_notices: notice_days(sale, today),
    served_notices: served_notices(sale, today),
    funds: if sees_funds { fund_views(sale) } else { none },
    promised_funds: if sees_funds { promised_funds(state, id) } else { none },
    proceeds: if viewer.may(state, id, :see_proceeds) { proceeds_view(sale) } else { none },
  }
}

pub data AgreedByView { buyer: Text, vendor: Text }
pub data ExtensionView { settlement_date: Date, agreed_on: Date, agreed_by: AgreedByView? }
pub ExtensionView is Json { writes_null = true }

pub data OfferView { side: Side, settlement_date: Date, would_endanger: List<Text> }

fn offer_view(survey: Survey, id: Str) -> OfferView? {
  at = survey.position(id)
  Offer { side, settlement_date, .. } = try survey.chain[at].sale.offer
  OfferView { side, settlement_date, would_endanger: survey.would_endanger(at, settlement_date) }
}

pub data DepositView { paid: Aud, owing: Aud, is_overdue: Bool, payments: List<PaymentView> }
pub data PaymentView { id: Text, amount: Aud, received_on: Date }

fn deposit_view(sale: Sale, today: Date) -> DepositView {
  DepositView {
    paid: sale.deposit_paid(),
    owing: sale.deposit_owing(),
    is_overdue: sale.is_open() and sale.deposit_owing() > 0 and today > sale.contract.deposit_due,
    payments: sale.deposits.map(it => PaymentView {
      id: it.id,
      amount: it.amount,
      received_on: it.received_on,
    }),
  }
}

// What it takes to settle on one day.
pub data Owed {
  on: Date,
  balance: Aud,
  days_late: Int,
  interest: Aud,
  costs: Aud,
  credit: Aud,
  total: Aud,
}

pub fn owed(sale: Sale, day: Date) -> Owed {
  Owed {
    on: day,
    balance: sale.balance(),
    days_late: sale.days_late(day),
    interest: sale.interest(day),
    costs: sale.costs(),
    credit: sale.proceeds.credit,
    total: sale.amount_due(day),
  }
}

// The first day on which a notice may be issued on one ground. A reply calls these its
// `default_notices`.
pub data NoticeDayView { ground: Ground, from: Date, may_be_issued: Bool }

pub fn notice_days(sale: Sale, today: Date) -> List<NoticeDayView> {
  Ground.all.filter_map(ground => NoticeDayView {
    ground,
    from: try sale.notice_day(ground),
    may_be_issued: sale.may_issue_notice(ground, today),
  })
}

pub data ServedNoticeView {
  id: Text,
  ground: Ground,
  served_on: Date,
  costs: Aud,
  remedy_by: Date,
  status: NoticeStatus,
}

pub fn served_notices(sale: Sale, today: Date) -> List<ServedNoticeView> {
  sale.notices.map(it => ServedNoticeView {
    id: it.id,
    ground: it.ground,
    served_on: it.served_on,
    costs: it.costs,
    remedy_by: it.remedy_by,
    status: sale.status_of(it, today),
  })
}

pub data FundView { id: Text, source: Text, amount: Aud, available_on: Date }

fn fund_views(sale: Sale) -> List<FundView> {
  sale.funds.map(it => FundView {
    id: it.id,
    source: it.source,
    amount: it.amount,
    available_on: it.available_on,
  })
}

// `sale` is the id of the sale at the promise's other end.
pub data PromiseView { sale: Text, amount: Aud }

fn promised_funds(state: State, id: Str) -> List<PromiseView> {
  claim result.map(it => (it.sale, it.amount)) == state.promises_to(id)

  state.sources_of(id)
    .map(((from, source)) => PromiseView { sale: from, amount: source.proceeds.promised_to(id) })
}

pub data ProceedsView { net: Aud, unpromised: Aud, promises: List<PromiseView> }

fn proceeds_view(sale: Sale) -> ProceedsView {
  ProceedsView {
    net: sale.proceeds.net,
    unpromised: sale.proceeds.unpromised(),
    promises: sale.proceeds.promises.map((to, amount) => PromiseView { sale: to, amount }),
  }
}
