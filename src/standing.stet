// Where one pharmacy stands in a recall. The officer and the pharmacy are shown the same.
import json { Json }
import time { Date }
import ./histories
import ./records { Records }
import ./tracing { Share, Status, Trace }
import ./verdicts { Verdict }

pub data CountView { date: Date, found: Int }

pub data Standing {
  status: Status,
  at_least: Int,
  at_most: Int,
  dispensed: Share,  // The part of that share which went to patients.
  since: Date?,      // The first date on which it could have had the batch.
  count: CountView?,
  needs_count: Bool,  // Whether the recall is waiting for a first count from it, or another.
}

pub Standing is Json { writes_null = true }

// Whether this has the pharmacy's exact bounds, the status that goes with them and its own count
// and earliest date, and asks for a count just while its shelf could have more or its last is in
// doubt.
pub spec fn Standing.is_right(self, records: Records, verdict: Verdict, pharmacy: Str) -> Bool {
  histories.are_bounds(records, verdict, :pharmacy(pharmacy), @at_least, @at_most)
    and histories.are_bounds(
      records,
      verdict,
      :patients(pharmacy),
      @dispensed.at_least,
      @dispensed.at_most,
    )
    and (@status is :cleared) == (@at_most == 0)
    and (@status is :definite) == (@at_least > 0)
    and (any earliest: Map<Text, Int> {
      histories.are_earliest(records, verdict, earliest)
        and @since.map(date => Int(date.day_number())) == earliest.get(pharmacy)
    })
    and @count?.found == records.counts.get(pharmacy).map(it => Int(it.found))
    and @count?.date == records.counts.get(pharmacy)?.date
    and @needs_count
      == (histories.could_have_more(records, verdict, pharmacy)
        or histories.is_disputed(verdict, pharmacy)
        or histories.may_have_lent_its_finds(records, verdict, pharmacy))
}

pub fn Standing.new(traced: Trace, pharmacy: Str) -> Standing {
  claim result.is_right(traced.records, traced.verdict, pharmacy)

  // A pharmacy that found any is never told that it may have none.
  claim if result.count is some(count) and count.found > 0 { result.status is :definite }

  // Nobody is told to stop looking while they could have more than they found or dispensed.
  claim result.needs_count
    or result.at_most <= (result.count?.found else 0) + result.dispensed.at_most

  // Nobody is cleared while their patients could have the batch.
  claim if result.status is :cleared { result.dispensed.at_most == 0 }

  count =
    traced.records.counts.get(pharmacy).map(it => CountView { date: it.date, found: it.found })
  is_in_doubt = traced.verdict is :contradiction(excess)
    and (excess.pharmacies.has(pharmacy) or traced.records.has_lent_since_finding(pharmacy))
  share = traced.share_of(pharmacy)
  dispensed = traced.share_at(:patients(pharmacy))

  // The shelf's own bounds take two more flows, and the others often settle this without them.
  found = count?.found else 0
  could_have_more = share.at_most > found + dispensed.at_most
    or (dispensed.at_most > 0 and traced.share_at(:shelf(pharmacy)).at_most > found)
  Standing {
    status: share.status(),
    at_least: share.at_least,
    at_most: share.at_most,
    dispensed,
    since: traced.since(pharmacy),
    count,
    needs_count: is_in_doubt or could_have_more,
  }
}

// `first_shipment` is the date of the batch's first shipment to anyone.
pub fn Standing.instruction(self, first_shipment: Date?) -> Text {
  @shelf_instruction(first_shipment) + patients_instruction(@dispensed.status())
}

fn Standing.shelf_instruction(self, first_shipment: Date?) -> Text {
  if not @needs_count {
    return settled(@status, has_found: (@count?.found else 0) > 0)
  }

  since = @since else panic("a pharmacy that needs a count could have had the batch")

  // A loan that's recorded late can move `since` back as far as the first shipment.
  from = min(since, first_shipment else since)
  (news, request) = unsettled(@status, has_replied: @count is not none)
  "{news} First record what you've dispensed of this product from {from} on, if you haven't yet. {request}"
}

table settled(status: Status, has_found: Bool) -> Str {
  :cleared | _     => "The records leave no way for you to hold this batch."
  _        | true  => "Keep the cartons that you found set aside."
  _        | false => "The records leave none of this batch on your shelf."
}

table unsettled(status: Status, has_replied: Bool) -> (Str, Str) {
  _         | true  => ("Your count doesn't settle this.", "Search again, and reply with your total.")
  :definite | false => ("You received this batch. Set its cartons aside.", "Then reply with a count.")
  _         | false => ("You may have this batch. Set any aside.", "Then reply with a count, even 0.")
}

table patients_instruction(dispensed: Status) -> Str {
  :definite      => " Patients were given this batch. Those patients may have it still, and should be contacted."
  :precautionary => " Patients may have this batch, and should be contacted."
  :cleared       => ""
}
