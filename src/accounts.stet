// One account of each order: its verdict, and the trails that led to it.
import ./answers { Answers }
import ./orders { Order }
import ./trail { Issues, Trail, follow }
import ./verdict { Progress, Status, judge_order, judge_parcel }

pub data ParcelAccount { trail: Trail, progress: Progress }
pub data Account { id: Text, status: Status, parcels: List<ParcelAccount> }

pub fn Account.is_complete(self) -> Bool {
  @parcels.all(parcel => parcel.trail.legs.all(leg => leg.is_answered))
}

pub fn account_for_all(
  orders: [Order],
  answers: Answers,
  now: Moment,
  patience: Duration,
) -> List<Account> {
  // No order or parcel is left out.
  claim result.size == orders.size
  claim every i, account in result {
    account.id == orders[i].id
      and account.parcels.map(parcel => parcel.trail.parcel) == orders[i].parcels
  }

  // The harm to avoid is that the desk stops looking for something that the customer doesn't have.
  claim every account in result {
    if account.status == :delivered {
      every parcel in account.parcels { has_reached_customer(parcel.trail, answers, now) }
    }
  }

  issues = Issues.among(orders.flat_map(order => order.parcels), answers)
  orders.map(order => account_for(order, answers, issues, now, patience))
}

fn account_for(
  order: Order,
  answers: Answers,
  issues: Issues,
  now: Moment,
  patience: Duration,
) -> Account {
  parcels = order.parcels.map(parcel => {
    trail = follow(parcel, answers, issues)
    ParcelAccount { progress: judge_parcel(trail, now, patience), trail }
  })

  Account { id: order.id, status: judge_order(parcels.map(parcel => parcel.progress)), parcels }
}

// This goes back to what the carriers said, and doesn't trust the trail's own list of scans to have
// every return.
spec fn has_reached_customer(trail: Trail, answers: Answers, now: Moment) -> Bool {
  trail.scans.any(scan => scan.event == :delivered and trail.parcel.shipped <= scan.at <= now)
    and every leg in trail.legs {
      answers.has(leg.label) and every scan in answers.about(leg.label) {
        if leg.spans(scan.at) { scan.event is not :return_started | :back_at_sender }
      }
    }
}
