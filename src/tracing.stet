// Works out from a batch's records what each pharmacy's share can be, and which notice it gets.
import ./flows { Circulation, Range }
import ./network { Network }
import ./records { Records }

pub type Status = definite | precautionary | cleared

// Bounds on how many of the batch's cartons ended up at a pharmacy.
pub data Share { at_least: Int, at_most: Int } where 0 <= at_least <= at_most

pub fn Share.status(self) -> Status {
  claim (result is :cleared) == (@at_most == 0)
  claim (result is :definite) == (@at_least > 0)

  if @at_least > 0 { :definite } else if @at_most > 0 { :precautionary } else { :cleared }
}

pub type Trace {
  pub readonly shipped: Int,
  circulation: Circulation,
  leftover_edges: Map<Text, Size>,
}

pub fn Trace.new(records: Records) -> Trace {
  shipped = records.shipments.sum(shipment => Int(shipment.cartons))
  network = Network(records)
  Trace {
    shipped,
    circulation: network.circulation(shipped),
    leftover_edges: network.leftover_edges,
  }
}

// This edits only the trace's working state, so the order of calls doesn't matter.
pub fn Trace.share_of(edit self, pharmacy: Str) -> Share {
  leftover = match @leftover_edges.get(pharmacy) {
    some(edge) => @circulation.range_of(edge)
    none => Range { least: 0, most: 0 }
  }

  Share { at_least: leftover.least, at_most: leftover.most }
}
