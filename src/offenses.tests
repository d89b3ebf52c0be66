fn history(entries: [(Day, Category)]) -> List<Complaint> {
  entries.map(((day, category)) => Complaint { day, address: :v4(1), category })
}

test "it takes three fresh spam complaints to list an address" {
  expect assess([], 100) is none
  expect assess(history([(100, :spam), (100, :spam)]), 100) is none
  expect assess(history([(100, :spam), (100, :spam), (100, :spam)]), 100)
    == Offense { category: :spam, complaint_count: 3, weight: 1200, expiry: 103 }
}

test "a complaint loses weight with age, until the listing expires" {
  malware = history([(100, :malware)])
  fresh = Offense { category: :malware, complaint_count: 1, weight: 2000, expiry: 108 }
  expect assess(malware, 100) == fresh
  expect assess(malware, 107) == Offense { ..fresh, weight: 1000 }
  expect assess(malware, 108) is none
}

test "complaints that have run out, or are dated in the future, aren't used" {
  entries = history([(2_932_896, :malware), (1000, :phishing), (1001, :malware), (-719_528, :spam)])
  expect assess(entries, 1000)
    == Offense { category: :phishing, complaint_count: 1, weight: 1500, expiry: 1005 }
}

test "the category is the one that weighs most, or the more serious in a tie" {
  spam = history([(100, :spam)])[0]
  malware = history([(100, :malware)])
  expect assess(List.filled(5, spam) + malware, 100)?.category == :malware
  expect assess(List.filled(6, spam) + malware, 100)?.category == :spam
}

// The number of days for which one malware complaint lists an address with these earlier ones.
fn days_listed(earlier_days: [Day]) -> Int {
  earlier = earlier_days.map(day => Complaint { day, address: :v4(1), category: :spam })
  offense = assess(history([(1000, :malware)]) + earlier, 1000) else panic("it isn't listed")
  expect offense.complaint_count == 1
  offense.expiry - 1000
}

test "a repeat offender stays listed longer, up to a limit" {
  expect days_listed([]) == 8
  expect days_listed([900]) == 11
  expect days_listed([900, 850]) == 15
  expect days_listed(List.filled_by(each(10, 50), index => Day(850 + index))) == 43
}

test "one bad day is one repeat, and is forgotten after 180 days" {
  expect days_listed([900, 900, 900]) == 11
  expect days_listed([820]) == 11
  expect days_listed([819]) == 8
}

test "the oldest day that matters still lengthens the oldest complaint in force" {
  earlier_days: List<Day> = [820, 821, 822, 823, 824, 825, 826, 827, 828, 829, 1000]
  entries = history(earlier_days.map(day => (day, Category.spam)))
  expect assess(entries + history([(1083, :malware)]), 1083)?.complaint_count == 2
  expect assess(entries + history([(1083, :malware)]), 1084)?.complaint_count == 1
}

test "a delisting sets aside its own day's complaints, and even the oldest that are in force" {
  expect assess(history([(100, :malware)]), 100, delisted: 100) is none
  expect assess(history([(100, :malware)]), 100, delisted: 99) is not none

  earlier = history(List.filled_by(10, index => (Day(820 + index), Category.spam)))
  flood = earlier + history(List.filled(50, (Day(1000), Category.malware)))
  expect assess(flood, 1083)?.weight == 1150 and assess(flood, 1083, delisted: 1000) is none
}

test "a relapse takes a weight of 1000, with the lifetimes of a repeat offender" {
  entries = history([(99, :malware), (100, :spamtrap), (103, :spam)])
  expect assess(entries, 103, delisted: 99)?.relapse == 103  // 600 + 400
  too_late = history([(99, :malware), (100, :spamtrap), (104, :spam)])
  expect assess(too_late, 104, delisted: 99) is none  // 566 + 400
}

test "a relapse stands when the complaints that caused it have run out" {
  // The old complaints last 84 days. The new one has just one bad day in the 180 before it.
  earlier = history(List.filled_by(10, index => (Day(820 + index), Category.spam)))
  flood = earlier + history(List.filled(5, (Day(1000), Category.malware)))
  expect assess(flood, 1040, delisted: 1000) is none
  expect assess(flood + history([(1010, :phishing)]), 1040, delisted: 1000)
    is some(Offense { complaint_count: 5, relapse: some(1010), .. })
}

test "the first relapse is the one that's given, for as long as an old complaint counts" {
  entries = history([(110, :malware), (100, :malware), (102, :malware)])
  expect assess(entries, 113, delisted: 100)?.relapse == 102
  expect assess(entries, 114, delisted: 100) is some(Offense { relapse: none, .. })
}
