// The rules for weighing complaints, stated plainly for the claims in offenses.stet.
part of offenses

// The number of days in `first..end` on which the address drew a complaint.
spec fn bad_days(history: [Complaint], first: Int, end: Int) -> Int {
  range_list(first, end).count(day => history.any(complaint => complaint.day == day))
}

spec fn lifetime_in(history: [Complaint], day: Int) -> Int {
  opaque

  claim 14 <= result <= 84

  min(14 + 7 * bad_days(history, day - 180, day), 84)
}

spec fn strike_of(complaint: Complaint, history: [Complaint]) -> Strike {
  Complaint { day, category, .. } = complaint
  Strike { day, category, lifetime: lifetime_in(history, day) }
}

spec fn faded(category: Category, age: Int, lifetime: Int) -> Int {
  opaque

  claim if lifetime <= 84 and 0 <= age < lifetime { result > 0 }
  claim 0 <= age < lifetime or result == 0

  if 0 <= age < lifetime { category.weight * (lifetime - age) / lifetime } else { 0 }
}

// What a complaint in `history` weighs on `day`. One that's dated after today isn't known yet.
spec fn share_of(complaint: Complaint, history: [Complaint], today: Day, day: Int) -> Int {
  if complaint.day > today { return 0 }
  faded(complaint.category, day - complaint.day, lifetime_in(history, complaint.day))
}

pub spec fn weight_of(history: [Complaint], today: Day, day: Int) -> Int {
  history.sum(complaint => share_of(complaint, history, today, day))
}

spec fn share_after(complaint: Complaint, history: [Complaint], delisted: Day, day: Day) -> Int {
  if complaint.day > delisted { share_of(complaint, history, day, day) } else { 0 }
}

// What the complaints that are dated after a delisting weighed on `day`, by themselves. Their
// lifetimes come from the whole history.
pub spec fn weight_after(history: [Complaint], delisted: Day, day: Day) -> Int {
  history.sum(complaint => share_after(complaint, history, delisted, day))
}

pub spec fn has_relapsed(history: [Complaint], delisted: Day, today: Day) -> Bool {
  any day: Day {
    day <= today and weight_after(history, delisted, day) >= 1000
  }
}

spec fn is_relapse(day: Day, history: [Complaint], delisted: Day) -> Bool {
  weight_after(history, delisted, day) >= 1000 and every earlier: Day {
    earlier >= day or weight_after(history, delisted, earlier) < 1000
  }
}

// Today's weight, without any complaints that are set aside.
pub spec fn counted_weight(history: [Complaint], delisted: Day?, today: Day) -> Int {
  if delisted is some(date) and not has_relapsed(history, date, today) {
    weight_after(history, date, today)
  } else {
    weight_of(history, today, today)
  }
}

// The count is of just the complaints that add to the weight, and the expiry is the first day on
// which they weigh too little.
pub spec fn is_supported(offense: Offense, history: [Complaint], today: Day) -> Bool {
  history.size > 0
    and offense.weight == weight_of(history, today, today)
    and offense.complaint_count
      == history.count(complaint => share_of(complaint, history, today, today) > 0)
    and offense.expiry > today
    and (every day in today..offense.expiry { weight_of(history, today, day) >= 1000 })
    and weight_of(history, today, offense.expiry) < 1000
}

// It gives the day of a relapse just when it counts a complaint from before the delisting.
pub spec fn tells_relapse(
  offense: Offense,
  history: [Complaint],
  delisted: Day?,
  today: Day,
) -> Bool {
  if delisted is some(date) and has_weight_from(history, date, today) {
    offense.relapse is some(day) and day <= today and is_relapse(day, history, date)
  } else {
    offense.relapse is none
  }
}

// Whether a complaint that's dated on or before the delisting has any weight left today.
spec fn has_weight_from(history: [Complaint], delisted: Day, today: Day) -> Bool {
  history.any(
    complaint => complaint.day <= delisted and share_of(complaint, history, today, today) > 0
  )
}

// Counting a list of dates with no repeats comes to the same as going through the calendar.
proof fn dates_count_bad_days(days: [Day], history: [Complaint], first: Int, end: Int) {
  require first <= end, days.all_distinct(day => day)
  require every day in first..end {
    days.any(each => each == day) == history.any(complaint => complaint.day == day)
  }

  claim days.count(day => first <= day < end) == bad_days(history, first, end)
  decreases end - first

  if first < end {
    dates_count_bad_days(days, history, first, end - 1)
    date_counts_once(days, end - 1)
    prove days.count(day => first <= day < end)
      == days.count(day => first <= day < end - 1) + days.count(day => day == end - 1)
  }
}

proof fn date_counts_once(days: [Day], wanted: Int) {
  require days.all_distinct(day => day)
  claim days.count(day => day == wanted) == Int(days.any(day => day == wanted))
}

// All that a delisting does is to hold back a listing until there's a relapse.
pub proof fn delisting_only_holds_back(history: [Complaint], delisted: Day?, today: Day) {
  claim (counted_weight(history, delisted, today) >= 1000)
    == (weight_of(history, today, today) >= 1000
      and (delisted is not some(date) or has_relapsed(history, date, today)))
  claim if delisted is some(date) and not has_weight_from(history, date, today) {
    counted_weight(history, delisted, today) == weight_of(history, today, today)
  }

  claim if delisted is some(date) and has_weight_from(history, date, today) { today < date + 84 }
}

pub proof fn later_delisting_forgives_more(
  history: [Complaint],
  earlier: Day,
  later: Day,
  today: Day,
) {
  require earlier <= later
  claim if has_relapsed(history, later, today) { has_relapsed(history, earlier, today) }
}

// The complaints since a delisting weigh at least what they would if there were no others.
pub proof fn later_complaints_weigh_no_less(history: [Complaint], delisted: Day, day: Day) {
  spec later = history.filter(complaint => complaint.day > delisted)
  claim weight_of(later, day, day) <= weight_after(history, delisted, day)
  claim weight_after(history, delisted, day) <= weight_of(history, day, day)

  fewer_never_weigh_more(history, complaint => complaint.day > delisted, day)
}

// A complaint weighs at least what it would if it were the first about its address.
pub proof fn repeats_never_lighten(
  complaint: Complaint,
  history: [Complaint],
  today: Day,
  day: Int,
) {
  claim share_of(complaint, history, today, day) >= share_of(complaint, [], today, day)
}

// Leaving complaints out of a history, such as all the earlier ones, never adds to its weight.
pub proof fn fewer_never_weigh_more(
  history: [Complaint],
  is_kept: fn(Complaint) -> Bool,
  day: Day,
) {
  claim weight_of(history.filter(is_kept), day, day) <= weight_of(history, day, day)
  claim every delisted: Day {
    weight_after(history.filter(is_kept), delisted, day) <= weight_after(history, delisted, day)
  }

  kept = history.filter(is_kept)
  prove every complaint in history {
    0 <= share_of(complaint, kept, day, day) <= share_of(complaint, history, day, day)
  } by {
    fewer_never_last_longer(history, kept, complaint.day)
    lifetime_adds_weight(
      complaint.category,
      day - complaint.day,
      lifetime_in(kept, complaint.day),
      lifetime_in(history, complaint.day),
    )
  }
}

// Nor does it bring on a relapse.
pub proof fn fewer_never_list_more(
  history: [Complaint],
  is_kept: fn(Complaint) -> Bool,
  delisted: Day?,
  today: Day,
) {
  require counted_weight(history.filter(is_kept), delisted, today) >= 1000
  claim counted_weight(history, delisted, today) >= 1000

  fewer_never_weigh_more(history, is_kept, today)
  if delisted is some(date) {
    prove every day: Day {
      weight_after(history.filter(is_kept), date, day) <= weight_after(history, date, day)
    } by {
      fewer_never_weigh_more(history, is_kept, day)
    }
  }
}

proof fn fewer_never_last_longer(history: [Complaint], kept: [Complaint], day: Int) {
  require every complaint in kept { history.has(complaint) }
  claim lifetime_in(kept, day) <= lifetime_in(history, day)
}

proof fn lifetime_adds_weight(category: Category, age: Int, lifetime: Int, longer: Int) {
  require 14 <= lifetime <= longer <= 84
  claim 0 <= faded(category, age, lifetime) <= faded(category, age, longer)
}

pub proof fn weight_needs_recent_complaint(history: [Complaint], today: Day, day: Int) {
  require weight_of(history, today, day) > 0
  claim history.any(complaint => complaint.day <= today and day < complaint.day + 84)
}

// Weight only falls, unless more complaints come.
proof fn weight_fades(history: [Complaint], today: Day, day: Int, later: Int) {
  require today <= day <= later
  claim weight_of(history, today, later) <= weight_of(history, today, day)
}

// With no complaints dated in between, a later day's weight is the one that was foreseen.
pub proof fn weight_is_foreseen(history: [Complaint], today: Day, later: Day) {
  require today <= later, every complaint in history { not (today < complaint.day <= later) }
  claim weight_of(history, later, later) == weight_of(history, today, later)
  claim weight_of(history, today, later) <= weight_of(history, today, today)
  claim every offense: Offense {
    if is_supported(offense, history, today) {
      (weight_of(history, today, later) >= 1000) == (later < offense.expiry)
    }
  } by {
    if offense.expiry <= later { weight_fades(history, today, offense.expiry, later) }
  }
}

// It takes a new complaint to cause a relapse, and nothing but a later delisting undoes one.
pub proof fn relapse_needs_a_complaint(
  history: [Complaint],
  delisted: Day,
  today: Day,
  later: Day,
) {
  require today <= later, every complaint in history { not (today < complaint.day <= later) }
  claim has_relapsed(history, delisted, later) == has_relapsed(history, delisted, today)

  prove every day: Day {
    if today <= day <= later {
      weight_after(history, delisted, day) <= weight_after(history, delisted, today)
    }
  }
}

// Complaints that are dated after today change nothing about an offense.
pub proof fn future_complaints_are_ignored(
  history: [Complaint],
  known: [Complaint],
  delisted: Day?,
  today: Day,
) {
  require known == history.filter(complaint => complaint.day <= today)
  claim counted_weight(known, delisted, today) == counted_weight(history, delisted, today)
  claim every a: Offense, b: Offense {
    if is_supported(a, known, today) and is_supported(b, history, today) {
      a == Offense { ..b, category: a.category, relapse: a.relapse }
    }
  }

  claim every a: Offense, b: Offense {
    if tells_relapse(a, known, delisted, today) and tells_relapse(b, history, delisted, today) {
      a.relapse == b.relapse
    }
  }

  if delisted is some(date) {
    prove every day: Day {
      if day <= today {
        weight_after(known, date, day) == weight_after(history, date, day)
      }
    } by {
      future_complaints_cause_no_relapse(history, known, date, today, day)
    }

    future_complaints_cause_no_relapse(history, known, date, today, today)
  }

  prove every day: Int {
    weight_of(known, today, day) == weight_of(history, today, day)
  } by {
    future_complaints_add_no_weight(history, known, today, day)
  }

  future_complaints_add_no_weight(history, known, today, today)
}

proof fn future_complaints_add_no_weight(
  history: [Complaint],
  known: [Complaint],
  today: Day,
  day: Int,
) {
  require known == history.filter(complaint => complaint.day <= today)
  claim weight_of(known, today, day) == weight_of(history, today, day)
  claim known.count(complaint => share_of(complaint, known, today, day) > 0)
    == history.count(complaint => share_of(complaint, history, today, day) > 0)

  prove every complaint in history {
    share_of(complaint, known, today, day) == share_of(complaint, history, today, day)
  } by {
    if complaint.day <= today {
      lifetime_needs_only_the_past(history, known, today, complaint.day)
    }
  }
}

proof fn future_complaints_cause_no_relapse(
  history: [Complaint],
  known: [Complaint],
  delisted: Day,
  today: Day,
  day: Day,
) {
  require known == history.filter(complaint => complaint.day <= today), day <= today
  claim weight_after(known, delisted, day) == weight_after(history, delisted, day)
  claim has_weight_from(known, delisted, day) == has_weight_from(history, delisted, day)

  prove every complaint in history {
    share_of(complaint, known, day, day) == share_of(complaint, history, day, day)
  } by {
    if complaint.day <= today {
      lifetime_needs_only_the_past(history, known, today, complaint.day)
    }
  }
}

proof fn lifetime_needs_only_the_past(
  history: [Complaint],
  known: [Complaint],
  today: Day,
  day: Int,
) {
  require known == history.filter(complaint => complaint.day <= today), day <= today
  claim lifetime_in(known, day) == lifetime_in(history, day)
}

pub proof fn offense_is_bounded(offense: Offense, history: [Complaint], today: Day) {
  require is_supported(offense, history, today)
  claim 0 <= offense.complaint_count <= history.size
  claim 0 <= offense.weight <= 2000 * history.size
  claim today < offense.expiry <= today + 84

  prove every complaint in history { share_of(complaint, history, today, today) <= 2000 }
}
