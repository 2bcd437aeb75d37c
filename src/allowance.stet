// How often a hunter may ask for things. Each function counts one against them if it's allowed, and
// returns whether it is.
import server/rate
import ./room

const requests_per_hunter = rate.Rate { name: "requests", n: 1_000, per: 1s, burst: 1_000 }

// A search from the far side of the Earth, where all marks are about equally far, can take
// milliseconds.
const check_ins_per_hunter = rate.Rate { name: "check-ins", n: 5, per: 1s, burst: 20 }

// Each report is worked through for every set that it touches, and nobody is answered meanwhile.
const reports_per_hunter = rate.Rate { name: "reports", n: 1, per: 1s, burst: 20 }

pub fn spend_on_request(hunter: Str) -> Bool { rate.spend(requests_per_hunter, hunter, 1) }

// This is on top of the check-in's count as a request.
pub fn spend_on_check_in(hunter: Str) -> Bool { rate.spend(check_ins_per_hunter, hunter, 1) }

// A report counts as a request too, or else as neither, so a flood of them can't hold back a
// check-in.
pub fn spend_on_report(hunter: Str) -> Bool {
  reports = rate.Rate { ..reports_per_hunter, max_keys: room.max_reporters() }
  receipt = rate.try_charge(reports, hunter, 1) else return false
  is_allowed = spend_on_request(hunter)
  if is_allowed { rate.commit(take receipt) } else { rate.refund(reports, take receipt) }
  is_allowed
}
