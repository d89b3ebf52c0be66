// Compares everything from the file's text to the explanation with a slow model of the rules in
// README.md. The model calls none of the server's code.
import random
import time
import ./explanations

// A complaint about 192.0.2.`host`. `kind` is an index in the two lists below.
data Report { host: Int, day: Int, kind: Int }

const kind_names: List<Text> = ["spam", "spamtrap", "phishing", "malware"]
const kind_weights: List<Int> = [400, 700, 1500, 2000]
const host_count = 8  // The last one never has complaints.

data Model { reports: List<Report>, exempt_host: Int }

fn Model.weight(self, report: Report, day: Int) -> Int {
  earlier =
    @reports.filter(other => other.host == report.host and 1 <= report.day - other.day <= 180)
  lifetime = min(14 + 7 * Set.of(earlier.map(other => other.day)).size, 84)
  age = day - report.day
  if 0 <= age < lifetime { kind_weights[report.kind] * (lifetime - age) / lifetime } else { 0 }
}

fn Model.used(self, host: Int, day: Int) -> List<Report> {
  @reports.filter(report => report.host == host and @weight(report, day) > 0)
}

fn Model.total(self, reports: [Report], day: Int) -> Int {
  reports.sum(report => @weight(report, day))
}

fn Model.offenders(self, day: Int) -> List<Int> {
  List
    .filled_by(host_count, host => host)
    .filter(host => host != @exempt_host and @total(@used(host, day), day) >= 1000)
}

fn Model.is_listed(self, host: Int, day: Int) -> Bool {
  offenders = @offenders(day)
  host != @exempt_host and (offenders.has(host) or offenders.size >= 5)
}

fn Model.expiry(self, host: Int, today: Int) -> Int {
  so_far = Model { ..self, reports: @reports.filter(report => report.day <= today) }
  var day = today
  while so_far.is_listed(host, day) { day += 1 }
  day
}

// Returns the code and the explanation.
fn Model.answer(self, host: Int, today: Int) -> (Int, Text)? {
  if not @is_listed(host, today) { return none }
  offenders = @offenders(today)
  var code = 10, text = ""
  if offenders.has(host) {
    used = @used(host, today)
    weights = List.filled_by(4, kind => @total(used.filter(report => report.kind == kind), today))
    kind = weights.find_last_where(weight => weights.max() == weight) else panic("one is heaviest")
    code = 2 + kind
    text += "{kind_names[kind]}: {used.size.with_noun("complaint", "complaints")}"
    text += " (weight {weights.sum()}, threshold 1000); "
  }

  if offenders.size >= 5 {
    count = offenders.sum(offender => @used(offender, today).size)
    text += "network 192.0.2.0/24: {count} complaints about {offenders.size} listed addresses; "
  }

  (code, "{text}expected to expire on {date(@expiry(host, today))}")
}

fn date(day: Int) -> time.Date { time.Date.from_day_number(Day(day)) }

// The lines are in any order, and some are there twice.
fn Model.file(self, edit rng: random.Rng) -> Text {
  var lines: List<Text> = ["exempt 192.0.2.{@exempt_host}"]
  for id, report in @reports {
    line = "complaint {id} {date(report.day)} 192.0.2.{report.host} {kind_names[report.kind]}"
    lines.grow_by(1 + rng.below(2), line)
  }

  rng.shuffle(edit lines)
  lines.join("\n")
}

fn random_model(edit rng: random.Rng, today: Int) -> Model {
  var reports = List<Report>()
  for _ in 0..rng.below(120) {
    span = [10, 100, 300][rng.below(3)]
    day = today + 2 - rng.below(span)
    reports.push(Report { host: rng.below(host_count - 1), day, kind: rng.below(4) })
  }

  Model { reports, exempt_host: rng.below(host_count + 2) }
}

test "every code and explanation agrees with the model" {
  today: Day = 20_000
  var rng = random.new(1), codes_seen = Set<Int>()
  for _ in 0..400 {
    model = random_model(edit rng, today)
    blocklist = Blocklist(Frozen.of(records.parse(model.file(edit rng))), today)
    for host in 0..host_count {
      listing = blocklist.look_up(:v4(u32(0xc000_0200 + host)))
      answer = listing.map(found => (Int(explanations.code(found)), explanations.explain(found)))
      expect answer == model.answer(host, today)
      if answer is some((code, _)) { codes_seen.add(code) }
    }
  }

  expect codes_seen.keys().sorted() == [2, 3, 4, 5, 10]
}
