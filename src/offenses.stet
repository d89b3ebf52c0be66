// Weighs the complaints about one address, to decide whether it's listed and until when.
import ./complaints { Category, Complaint, Day }

pub const listing_weight = 1000
const lifetime_days = 14

// Why an address is listed. `expiry` is the first day on which it no longer is, unless more
// complaints come.
pub data Offense { category: Category, complaint_count: Int, weight: Int, expiry: Int }

fn is_in_force(complaint: Complaint, today: Day) -> Bool {
  complaint.day <= today < complaint.day + lifetime_days
}

// A complaint's weight falls in a straight line, to nothing at the end of its lifetime.
fn weight_on(complaint: Complaint, day: Int) -> Int {
  end = complaint.day + lifetime_days
  if complaint.day <= day < end {
    Int(complaint.category.weight) * (end - day) / lifetime_days
  } else {
    0
  }
}

fn total_weight(complaints: [Complaint], day: Int) -> Int {
  complaints.sum(complaint => weight_on(complaint, day))
}

// A tie goes to the more serious category.
fn heaviest_category(complaints: [Complaint], today: Day) -> Category {
  Category.all.max_by(category => {
    weight =
      complaints.sum(each => if each.category == category { weight_on(each, today) } else { 0 })
    (weight, category.weight)
  }) else panic("there are categories")
}

// `history` is every complaint about one address. Returns none if they don't get it listed today.
pub fn assess(history: [Complaint], today: Day) -> Offense? {
  used = history.filter(complaint => is_in_force(complaint, today))
  weight = total_weight(used, today)
  if weight < listing_weight { return none }

  var expiry = today + 1
  while total_weight(used, expiry) >= listing_weight { expiry += 1 }

  Offense { category: heaviest_category(used, today), complaint_count: used.size, weight, expiry }
}
