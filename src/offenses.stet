// Weighs the complaints about one address, to decide whether it's listed and until when.
part offenses_spec

import ./complaints { Category, Complaint, Day }

pub const listing_weight = 1000

// A complaint counts for `first_lifetime` days, and for `lifetime_per_repeat` more for each of the
// `memory_days` before it on which its address drew a complaint.
const first_lifetime = 14
const lifetime_per_repeat = 7
const max_lifetime = 84
const memory_days = 180

type Lifetime = Int where first_lifetime <= it <= max_lifetime

// Why an address is listed. `expiry` is the first day on which it no longer is, unless more
// complaints come. `relapse` is the day since which complaints from before a delisting have counted
// again, if any of them still does.
pub data Offense {
  category: Category,
  complaint_count: Int,
  weight: Int,
  expiry: Int,
  relapse: Day? = none,
}

// A complaint with its lifetime, in days.
data Strike { day: Day, category: Category, lifetime: Lifetime }

// The dates of an address's complaints, each once. Leaving out those that can't affect a complaint
// that's in force today keeps the list short, however long the history is.
fn recent_days(history: [Complaint], today: Day) -> List<Day> {
  claim result.all_distinct(day => day)
  claim every day in today - max_lifetime - memory_days + 1..today {
    result.any(each => each == day) == history.any(complaint => complaint.day == day)
  }

  days = history.map(complaint => complaint.day)
  Set.of(days.filter(day => today - max_lifetime - memory_days < day < today)).into_list()
}

// Only earlier days matter, so a complaint's lifetime doesn't change as time passes.
fn lifetime_of(day: Day, complaint_days: [Day]) -> Lifetime {
  repeats = complaint_days.count(earlier => day - memory_days <= earlier < day)
  min(first_lifetime + lifetime_per_repeat * repeats, max_lifetime)
}

// Of the complaints that are dated after `start` and no later than today, returns the wanted ones.
fn strikes_after(
  history: [Complaint],
  start: Int,
  today: Day,
  is_wanted: fn(Strike) -> Bool,
) -> List<Strike> {
  proved require today <= start + max_lifetime  // `recent_days` goes back no further.
  claim result
    == history
      .filter(each => start < each.day <= today and is_wanted(strike_of(each, history)))
      .map(each => strike_of(each, history))

  complaint_days = recent_days(history, today)
  var strikes = List<Strike>()
  for complaint in history {
    Complaint { day, category, .. } = complaint
    if not (start < day <= today) { continue }
    lifetime = lifetime_of(day, complaint_days)
    prove lifetime == lifetime_in(history, day) by {
      dates_count_bad_days(complaint_days, history, day - memory_days, day)
    }

    strike = Strike { day, category, lifetime }
    if is_wanted(strike) { strikes.push(strike) }
  }

  strikes
}

fn strikes_in_force(history: [Complaint], today: Day) -> List<Strike> {
  claim result.size == history.count(complaint => share_of(complaint, history, today, today) > 0)
  claim every later: Int {
    if later >= today {
      result.sum(strike => strike.weight_on(later)) == weight_of(history, today, later)
    }
  }

  claim every date: Day {
    result.any(strike => strike.day <= date) == has_weight_from(history, date, today)
  }

  strikes_after(
    history,
    today - max_lifetime,
    today,
    strike => today < strike.day + strike.lifetime,
  )
}

// The weight falls in a straight line, to nothing at the end of the lifetime.
fn Strike.weight_on(self, day: Int) -> Int {
  claim result == faded(@category, day - @day, @lifetime)
  claim 0 <= result <= 2000
  claim never panics

  end = @day + @lifetime
  if @day <= day < end { Int(@category.weight) * (end - day) / @lifetime } else { 0 }
}

fn total_weight(strikes: [Strike], day: Int) -> Int {
  claim 0 <= result <= 2000 * strikes.size
  claim never panics

  strikes.sum(strike => strike.weight_on(day))
}

// A tie goes to the more serious category.
fn heaviest_category(strikes: [Strike], today: Day) -> Category {
  Category.all.max_by(category => {
    (total_weight(strikes.filter(strike => strike.category == category), today), category.weight)
  }) else panic("there are categories")
}

// Returns the first day on which the complaints dated after a delisting would list their address by
// themselves.
fn find_relapse(history: [Complaint], delisted: Day, today: Day) -> Day? {
  proved require today < delisted + max_lifetime
  claim (result is not none) == has_relapsed(history, delisted, today)
  claim if result is some(day) { day <= today and is_relapse(day, history, delisted) }

  // Even those that have run out may have caused a relapse before they did.
  strikes = strikes_after(history, delisted, today, _ => true)
  prove every day: Day {
    if day <= today {
      strikes.sum(strike => strike.weight_on(day)) == weight_after(history, delisted, day)
    }
  }

  // Later complaints weigh nothing until after the delisting, so the search can start there.
  prove every day: Day { day > delisted or weight_after(history, delisted, day) == 0 }

  for day in delisted + 1..today + 1 {
    if total_weight(strikes, day) >= listing_weight { return Day(day) }
  }

  none
}

// `history` is every complaint about one address, and `delisted` is the date of the delisting that
// applies to it. Returns none if it isn't listed for those complaints today.
pub fn assess(history: [Complaint], today: Day, delisted: Day? = none) -> Offense? {
  claim (result is not none) == (counted_weight(history, delisted, today) >= 1000)
  claim if result is some(offense) { is_supported(offense, history, today) }
  claim if result is some(offense) { tells_relapse(offense, history, delisted, today) }

  // Nobody stays listed for long after their last complaint.
  claim if result is some(offense) {
    history.any(complaint => complaint.day <= today and offense.expiry <= complaint.day + 84)
  }

  claim never panics
  claim terminates

  proof delisting_only_holds_back(history, delisted, today)
  used = strikes_in_force(history, today)
  weight = total_weight(used, today)
  if weight < listing_weight { return none }

  // Without a relapse, the later complaints are too light to list the address. With one, they all
  // count. So a delisting only matters while a complaint from before it has some weight left.
  var relapse: Day? = none
  if delisted is some(date) and used.any(strike => strike.day <= date) {
    relapse = try find_relapse(history, date, today)
  }

  var expiry = today + 1
  while total_weight(used, expiry) >= listing_weight {
    decreases today + max_lifetime - expiry

    proof weight_needs_recent_complaint(history, today, expiry)
    expiry += 1
  }

  category = heaviest_category(used, today)
  Offense { category, complaint_count: used.size, weight, expiry, relapse }
}
