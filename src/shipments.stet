// The routes for what the wholesaler shipped.
import error
import json { Json }
import time { Date }
import server/http { Created, Reply, Request, Response, Staff }
import server/verbs { Verbs }
import ./calendar
import ./fields { BatchNumber, Code }
import ./paging { Page, Wanted }
import ./records { Cartons, max_cartons, Shipment }
import ./state { Batch, database, ShipmentRow }

pub fn add_routes(edit router: http.Router<Text>) {
  router.write("POST /shipments", record)
  router.read("GET /shipments", list)
  router.write("POST /shipments/:id/void", void)
}

data NewShipment is Json {
  product: Code,
  batch: BatchNumber,
  pharmacy: Code,
  date: Date,
  cartons: Cartons,
}

data ShipmentView is Json {
  id: Text,
  product: Text,
  batch: Text,
  pharmacy: Text,
  date: Date,
  cartons: Int,
  is_void: Bool,
}

fn view(id: Str, row: ShipmentRow) -> ShipmentView {
  Shipment { pharmacy, date, cartons } = row.shipment
  ShipmentView {
    id,
    product: row.batch.product,
    batch: row.batch.number,
    pharmacy,
    date,
    cartons,
    is_void: row.is_void,
  }
}

fn record(officer: Staff<Text>, request: Request, new: NewShipment) -> Response {
  database.write(request, officer, (state, tx) => {
    state.check_product(new.product)
    state.check_pharmacy("pharmacy", new.pharmacy)
    calendar.check_not_future(new.date, tx.now)
    batch = Batch(new.product, new.batch)
    if state.cartons_shipped(batch) + new.cartons > max_cartons {
      fail error.conflict("the batch would have too many cartons", code: "batch_too_large")
    }

    id = tx.new_id()
    shipment = Shipment { pharmacy: new.pharmacy, date: new.date, cartons: new.cartons }
    row = ShipmentRow { batch, shipment }
    state.shipments.insert(id, row)
    Created(view(id, row)).respond()
  })
}

fn list(_: Staff<Text>, request: Request, wanted: Wanted) -> Page<ShipmentView> {
  database.read(request, state => {
    rows = state.shipments.all().reversed()
    paging.reply(rows.page(wanted.from, wanted.limit, (id, row) => view(id, row)))
  })
}

fn void(officer: Staff<Text>, request: Request, id: Str) -> Response {
  database.write(request, officer, (state, _) => {
    if not state.shipments.update(id, row => { row.is_void = true }) { fail error.not_found() }
    http.empty(204)
  })
}
