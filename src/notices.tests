import ./history
import ./samples { date_of }
import ./views

test "through any history, each sale has the notices that were served, even once it has ended" (
  seed: u32,
) {
  history.play(seed, agency => {
    for at, sale in agency.model.sales {
      as_of = if sale.ending is :terminated(on) { on } else { agency.model.today }
      shown = views.served_notices(agency.state.sale("{at}"), agency.today())
      expect shown.size == sale.notices.size
      for nth, notice in sale.notices {
        view = shown[nth]
        expect view.ground.name == notice.ground and view.costs.units == notice.cents
        expect view.served_on == date_of(notice.day) and view.remedy_by == date_of(notice.remedy_by)
        expect view.status.name == notice.status(as_of)
      }
    }
  })
}
