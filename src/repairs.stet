// Turns a survey's reports into a list of the traps to repair.

import ./labels { Label }
import ./losses { Loss }
import ./reports { Report }

// A trap that's leaking, blowing through or plugged.
pub data Repair {
  trap: Text,
  label: Label,
  // A rough estimate of the steam that it loses, in kg/h.
  loss: Loss? = none,
}

pub data RepairList {
  // The most urgent is first.
  repairs: List<Repair>,
  // The sum of their losses, in kg/h.
  total_loss: Loss,
  // How many of them are leaking or blowing through, and have no estimate.
  unestimated_count: Size,
  // How many traps are unreadable, not counting those that are out of service.
  unreadable_count: Size,
}

pub fn list(found: [Report]) -> RepairList {
  claim is_list_of(result, found)

  var repairs = found
    .filter(report => report.label is :leaking | :blowing_through | :plugged)
    .map(report => Repair { trap: report.trap, label: report.label, loss: losses.estimate(report) })
  repairs.sort_with((one, other) => urgency(one) > urgency(other))
  RepairList {
    total_loss: repairs.sum(repair => repair.loss else 0),
    unestimated_count: repairs.count(
      repair => repair.label is not :plugged and repair.loss is none
    ),
    unreadable_count: found.count(report => {
      report.label is :unreadable(reason) and reason is not :out_of_service
    }),
    repairs,
  }
}

// A plugged trap is the most urgent, since it risks water hammer.
fn urgency(repair: Repair) -> (Int, Loss) {
  match (repair.label, repair.loss) {
    (:plugged, _) => (3, 0)
    (_, some(loss)) => (2, loss)
    (:blowing_through, none) => (1, 0)
    (_, none) => (0, 0)
  }
}

// **Rule 11.** The list has the faulty traps and no others, each as often as the reports do.
// They're in order, and ties are in the reports' order. Its numbers are those of the reports.
pub spec fn is_list_of(listed: RepairList, found: [Report]) -> Bool {
  faulty = found.filter(report => report.label is :leaking | :blowing_through | :plugged)
  expected = faulty.map(report => {
    Repair { trap: report.trap, label: report.label, loss: losses.estimate(report) }
  })

  is_permutation(listed.repairs, expected)
    and (every later in 0..listed.repairs.size {
      every earlier in 0..later {
        not goes_before(listed.repairs[later], listed.repairs[earlier])
      }
    })
    and keeps_ties(listed.repairs, expected, (one, other) => goes_before(one, other))
    and listed.total_loss == listed.repairs.sum(repair => repair.loss else 0)
    and listed.unestimated_count == listed.repairs.count(
      repair => repair.label is :leaking | :blowing_through and repair.loss is none
    )
    and listed.unreadable_count == found.count(
      report => report.label is :unreadable(_) and report.label != :unreadable(:out_of_service)
    )
}

// README.md's order. Two repairs tie if neither goes before the other.
spec fn goes_before(one: Repair, other: Repair) -> Bool {
  if other.label is :plugged { return false }
  if one.label is :plugged { return true }
  match (one.loss, other.loss) {
    (some(loss), some(other_loss)) => loss > other_loss
    (some(_), none) => true
    (none, some(_)) => false
    (none, none) => one.label is :blowing_through and other.label is not :blowing_through
  }
}
