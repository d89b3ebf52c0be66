// Compares everything from the file's text to the reply's bytes with a slow model of the rules in
// README.md. The model calls none of the server's code.
import random
import time
import ./client
import ./complaints { Day, Today }
import ./records

// There are three pairs of adjacent networks, of which the first is IPv4 and the last surrounds the
// NAT64 prefix. Each network has eight hosts, which are spread evenly through it.
const hosts_per_network = 8
const ipv4_host_count = 16
const host_count = 48

const network_names: List<Text> = [
  "192.0.2.0/24", "192.0.3.0/24", "2001:db8::/64", "2001:db8:0:1::/64", "64:ff9b::/64",
  "64:ff9b:0:1::/64",
]

const kind_names: List<Text> = ["spam", "spamtrap", "phishing", "malware"]
const kind_weights: List<Int> = [400, 700, 1500, 2000]

// A complaint. `kind` is an index in the two lists above.
data Report { day: Int, kind: Int }

// What an exemption or a delisting covers. A block is the 2^`bits` hosts around one.
type Hosts = single(host: Int) | block(host: Int, bits: Int) | all_ipv4 | all_ipv6

fn Hosts.has(self, host: Int) -> Bool {
  match self {
    :single(other) => other == host
    :block(other, bits) => other >> bits == host >> bits
    :all_ipv4 => host < ipv4_host_count
    :all_ipv6 => host >= ipv4_host_count
  }
}

// A delisting.
data Pardon { day: Int, hosts: Hosts }

// `histories` has the reports about each host.
data Model { histories: List<List<Report>>, exemptions: List<Hosts>, pardons: List<Pardon> = [] }

fn Model.is_exempt(self, host: Int) -> Bool { @exemptions.any(hosts => hosts.has(host)) }

fn Model.weight(self, host: Int, report: Report, day: Int) -> Int {
  earlier = @histories[host].filter(other => 1 <= report.day - other.day <= 180)
  lifetime = min(14 + 7 * Set.of(earlier.map(other => other.day)).size, 84)
  age = day - report.day
  if 0 <= age < lifetime { kind_weights[report.kind] * (lifetime - age) / lifetime } else { 0 }
}

fn Model.delisted(self, host: Int, today: Int) -> Int? {
  @pardons
    .filter(pardon => pardon.hosts.has(host) and pardon.day <= today)
    .map(pardon => pardon.day)
    .max()
}

fn Model.relapse(self, host: Int, today: Int) -> Int? {
  delisted = try @delisted(host, today)
  later = @histories[host].filter(report => report.day > delisted)
  for day in delisted..=today {
    if @total(host, later, day) >= 1000 { return day }
  }

  none
}

fn Model.used(self, host: Int, day: Int) -> List<Report> {
  in_force = @histories[host].filter(report => @weight(host, report, day) > 0)
  delisted = @delisted(host, day) else return in_force
  if @relapse(host, day) is none {
    in_force.filter(report => report.day > delisted)
  } else {
    in_force
  }
}

fn Model.total(self, host: Int, reports: [Report], day: Int) -> Int {
  reports.sum(report => @weight(host, report, day))
}

fn Model.is_offender(self, host: Int, day: Int) -> Bool {
  not @is_exempt(host) and @total(host, @used(host, day), day) >= 1000
}

fn Model.offenders_near(self, host: Int, day: Int) -> List<Int> {
  List
    .filled_by(hosts_per_network, index => host - host % hosts_per_network + index)
    .filter(other => @is_offender(other, day))
}

fn Model.is_listed(self, host: Int, day: Int) -> Bool {
  not @is_exempt(host) and (@is_offender(host, day) or @offenders_near(host, day).size >= 5)
}

fn Model.as_of(self, today: Int) -> Model {
  histories = @histories.map(history => history.filter(report => report.day <= today))
  Model { ..self, histories, pardons: @pardons.filter(pardon => pardon.day <= today) }
}

fn Model.expiry(self, host: Int, today: Int) -> Int {
  so_far = @as_of(today)
  var day = today
  while so_far.is_listed(host, day) { day += 1 }
  day
}

// Returns the A record and the explanation.
fn Model.answer(self, host: Int, today: Int) -> (Text, Text) {
  if not @is_listed(host, today) { return ("NXDOMAIN", "NXDOMAIN") }
  offenders = @offenders_near(host, today)
  var code = 10, text = ""
  if offenders.has(host) {
    used = @used(host, today)
    weights =
      List.filled_by(4, kind => @total(host, used.filter(report => report.kind == kind), today))
    kind = weights.find_last_where(weight => weights.max() == weight) else panic("one is heaviest")
    code = 2 + kind
    text += "{kind_names[kind]}: {used.size.with_noun("complaint", "complaints")}"
    text += " (weight {weights.sum()}, threshold 1000); "
    if @delisted(host, today) is some(delisted)
        and @relapse(host, today) is some(relapse)
        and used.any(report => report.day <= delisted) {
      text += "relapsed {date(relapse)}; "
    }
  }

  if offenders.size >= 5 {
    count = offenders.sum(offender => @used(offender, today).size)
    text += "network {network_names[host / hosts_per_network]}: "
    text += "{count} complaints about {offenders.size} listed addresses; "
  }

  ("127.0.0.{code}", "{text}expected to expire on {date(@expiry(host, today))}")
}

fn date(day: Int) -> time.Date { time.Date.from_day_number(Day(day)) }

// How an IPv4 address is written. `extra_bits` is what that adds to a network's prefix length.
table Form | prefix: Str | extra_bits: Int {
  plain    | ""          | 0
  mapped   | "::ffff:"   | 96
  nat64    | "64:ff9b::" | 96
}

fn random_form(edit rng: random.Rng) -> Form { Form.all[rng.below(Form.all.size)] }

// A host is at `offset` 1 in its eighth of the network. So the first in 64:ff9b::/64 is the address
// just after the NAT64 prefix.
fn address_text(host: Int, form: Form, offset: Int = 1) -> Text {
  (network, eighth) = (host / hosts_per_network, host % hosts_per_network)
  match network {
    0 | 1 => "{form.prefix}192.0.{2 + network}.{(eighth << 5) + offset}"
    2 | 3 => "2001:db8:0:{network - 2}:{(eighth << 13).hex(4)}::{offset}"
    else => "64:ff9b:0:{network - 4}:{(eighth << 13).hex(4)}:{offset}::"
  }
}

fn Hosts.text(self, form: Form) -> Text {
  match self {
    :single(host) => address_text(host, form)
    :block(host, bits) => {
      eighth_prefix = if host < ipv4_host_count { form.extra_bits + 27 } else { 67 }
      "{address_text((host >> bits) << bits, form, offset: 0)}/{eighth_prefix - bits}"
    }
    :all_ipv4 => "{form.prefix}0.0.0.0/{form.extra_bits}"
    :all_ipv6 => "::/0"
  }
}

// The lines are in any order, and some are there twice, perhaps spelled another way.
fn Model.file(self, edit rng: random.Rng) -> Text {
  var lines = List<Text>()
  for exemption in @exemptions { lines.push("exempt {exemption.text(random_form(edit rng))}") }
  for pardon in @pardons {
    for _ in 0..1 + rng.below(2) {
      lines.push("delist {date(pardon.day)} {pardon.hosts.text(random_form(edit rng))}")
    }
  }

  for host, history in @histories {
    for index, report in history {
      for _ in 0..1 + rng.below(2) {
        address = address_text(host, random_form(edit rng))
        lines.push(
          "complaint {host}-{index} {date(report.day)} {address} {kind_names[report.kind]}"
        )
      }
    }
  }

  rng.shuffle(edit lines)
  lines.join("\n")
}

// Some networks are quiet and some are busy. The last host of each never has complaints.
fn random_model(edit rng: random.Rng, today: Int) -> Model {
  var histories = List.filled(host_count, List<Report>())
  for first_host in 0..host_count by hosts_per_network {
    for _ in 0..rng.below(120) {
      span = [10, 100, 300][rng.below(3)]
      report = Report { day: today + 2 - rng.below(span), kind: rng.below(4) }
      histories[first_host + rng.below(hosts_per_network - 1)].push(report)
    }
  }

  Model { histories, exemptions: List.filled_by(rng.below(5), _ => random_hosts(edit rng)) }
}

fn random_hosts(edit rng: random.Rng) -> Hosts {
  match rng.below(16) {
    0 => :all_ipv6
    1 => :all_ipv4
    2..=8 => :block(rng.below(host_count), rng.below(5))
    else => :single(rng.below(host_count))
  }
}

// They overlap, and a few are dated in the future.
fn random_pardons(edit rng: random.Rng, today: Int) -> List<Pardon> {
  List.filled_by(1 + rng.below(30), _ => {
    span = [10, 30, 120][rng.below(3)]
    Pardon { day: today + 2 - rng.below(span), hosts: random_hosts(edit rng) }
  })
}

// Runs the test that calls it twice, without delistings and with them.
fn each_random_model(edit rng: random.Rng, today: Int) -> Model {
  model = random_model(edit rng, today)
  if each(false, true) {
    Model { ..model, pardons: random_pardons(edit rng, today) }
  } else {
    model
  }
}

const first_day: Today = 20_000
const zone: Zone = Zone.read("bl.example") else panic("not a zone")

fn ask(list: Blocklist, address: Str, type_code: u16) -> Text {
  query = client.query(client.name_of(address), type_code)
  noon = Moment.from_seconds(list.day * 86_400 + 43_200)
  client.summary(reply_to(query, zone, list, noon) else panic("no reply"))
}

test "every code and explanation agrees with the model" {
  set_time_limit(300s)
  has_delistings = each(false, true)
  var rng = random.new(1), codes_seen = Set<(Int, Text)>(), relapses_seen = 0
  for _ in 0..400 {
    var model = random_model(edit rng, first_day)
    if has_delistings { model.pardons = random_pardons(edit rng, first_day) }
    loaded = Frozen.of(records.parse_lines(model.file(edit rng)))
    for today in [first_day, first_day + 1 + rng.below(40)] {
      list = Blocklist(loaded, Today(today))
      for host in 0..host_count {
        address = address_text(host, random_form(edit rng))
        answer = (ask(list, address, client.a), ask(list, address, client.txt))
        expect answer == model.answer(host, today)
        codes_seen.add((host / hosts_per_network, answer.0))
        if answer.1.contains("relapsed") { relapses_seen += 1 }
      }
    }
  }

  // Every network had each of the five codes, and an unlisted host.
  expect codes_seen.size == network_names.size * 6
  expect (relapses_seen > 1000) == has_delistings
}

test "lines dated in the future change no answer, not even a category" (seed: u64) {
  set_time_limit(120s)
  var rng = random.new(seed)
  model = each_random_model(edit rng, first_day)
  today = Today(first_day - rng.below(10))
  expect_same_answers(model, model.as_of(today), today, edit rng)
}

fn expect_same_answers(model: Model, other: Model, today: Today, edit rng: random.Rng) {
  list = Blocklist(Frozen.of(records.parse_lines(model.file(edit rng))), today)
  other_list = Blocklist(Frozen.of(records.parse_lines(other.file(edit rng))), today)
  for host in 0..host_count {
    address = address_text(host, random_form(edit rng))
    for type_code in [client.a, client.txt] {
      expect ask(list, address, type_code) == ask(other_list, address, type_code)
    }
  }
}

// This takes the date from the server's own words, and not from the model.
test "day by day, a listing lasts until the date that it gave, and never returns" (seed: u64) {
  set_time_limit(120s)
  var rng = random.new(seed)
  model = each_random_model(edit rng, first_day).as_of(first_day)
  loaded = Frozen.of(records.parse_lines(model.file(edit rng)))
  addresses = List.filled_by(host_count, host => address_text(host, random_form(edit rng)))
  first_list = Blocklist(loaded, first_day)
  expiries = addresses.map(address => promised_expiry(first_list, address))
  for day in first_day..=first_day + 84 {
    list = Blocklist(loaded, Today(day))
    for host, address in addresses {
      expected: Day? = if expiries[host] is some(expiry) and day < expiry { expiry } else { none }
      expect promised_expiry(list, address) == expected
    }
  }

  expect expiries.all(expiry => (expiry else first_day) <= first_day + 84)
}

// Returns none if the address isn't listed.
fn promised_expiry(list: Blocklist, address: Str) -> Day? {
  text = ask(list, address, client.txt)
  if text == "NXDOMAIN" { return none }
  (time.Date.parse(text.last_bytes(10)) else panic("no date in {text}")).day_number()
}

test "deleting a delisting that's 84 days old changes no answer, not even a category" (seed: u64) {
  set_time_limit(120s)
  var rng = random.new(seed)
  model = Model {
    ..random_model(edit rng, first_day),
    pardons: random_pardons(edit rng, first_day),
  }

  today = Today(first_day + rng.below(84))
  tidied = Model { ..model, pardons: model.pardons.filter(pardon => today < pardon.day + 84) }
  expect_same_answers(model, tidied, today, edit rng)
}

// Copies of a complaint line's words, each with one field that's bad.
fn spoiled_copies(line: Str) -> List<Text> {
  ["complaint", id, date, address, kind] = line.words().list()[..] else return []
  [
    "complaint {id} {date.first_bytes(8)}32 {address} {kind}",
    "complaint {id} {date} {address}/32 {kind}",
    "complaint {id} {date} {address} {kind.upper_ascii()}",
  ]
}

// The bad lines come from another model, so they share ids and addresses with the good ones.
test "skipped lines change no answer, and each of them is counted" (seed: u64) {
  set_time_limit(120s)
  var rng = random.new(seed)
  model = each_random_model(edit rng, first_day)
  bad_lines = random_model(edit rng, first_day).file(edit rng).lines().flat_map(spoiled_copies)
  var lines = model.file(edit rng).lines().map(line => copy line) + bad_lines
  rng.shuffle(edit lines)
  loaded = Frozen.of(records.parse_lines(lines.join("\n")))
  expect loaded.skipped.count == bad_lines.size

  list = Blocklist(loaded, first_day)
  for host in 0..host_count {
    address = address_text(host, random_form(edit rng))
    expect (ask(list, address, client.a), ask(list, address, client.txt))
      == model.answer(host, first_day)
  }
}
