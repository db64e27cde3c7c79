// Every river that can be played: twelve with names, one for each day, and many uncharted ones.
import time
import zone
import ../rules/chart { Chart }
import ../rules/progress { Progress }
import ../rules/solver { mouths_of }
import ../rules/tally { Tally }
import ./spring { generate, generate_delta }

pub data River { key id: Text, name: Text, note: Text, chart: Chart }

pub fn River.mouths(self) -> List<Text> { mouths_of(@chart.letters) }

pub fn River.tally(self, progress: Progress) -> Tally {
  Tally { mouths: @mouths(), endings: progress.endings(@id, @chart.letters) }
}

// A river that couldn't be finished would stop the build here.
pub const rivers: List<River> = Charted.all.map(entry => River {
  id: entry.name,
  name: entry.title,
  note: entry.note,
  chart: Chart.parse(bends_of(entry)) else panic("a river in the atlas has a rare word"),
})

// A new player starts here.
pub const shallow: River = rivers[Int(Charted.shallow)]

// The first named river after this one that has no stamp, going round from the last to the first.
// After any other kind of river, it starts at the first.
pub fn next_unsurveyed(current: River, progress: Progress) -> River? {
  after = (rivers.find_where(named => named.id == current.id) else -1) + 1
  in_turn = rivers[after..] + rivers[..after]
  in_turn.first_where(named => not progress.was_finished(named.id))
}

table Charted | title: Str             | note: Str {
  shallow     | "The Shallow"          | "Suitable for beginners and ducks."
  elevenses   | "The Elevenses"        | "Rises near a kettle."
  drizzle     | "The Drizzle"          | "Bring something to wear."
  breakfast   | "The Little Breakfast" | "Navigable until ten."
  muck        | "The Muck"             | "Passes through a farm, and shows it."
  commute     | "The Commute"          | "Subject to delays."
  agenda      | "The Agenda"           | "Drains a small office."
  allotment   | "The Allotment"        | "Somebody's garden, formerly."
  bedtime     | "The Long Bedtime"     | "Surveyed after dark."
  jumble      | "The Jumble"           | "Everything must go."
  racket      | "The Racket"           | "Audible from the road."
  estuary     | "The Great Estuary"    | "Nearly the seaside."
}

table bends_of(river: Charted) -> Str {
  :shallow   => "c(re(mud)ed)a(sh(all)ow)lm"
  :elevenses => "fla(p(tea)o(cake)t)t"
  :drizzle   => "da(c(h(mist)a(rain)t)oat)mp"
  :breakfast => "fu(b(h(egg)am)ea(to(jam)ast)n)ll"
  :muck      => "h(r(mud)am)il(c(hay)o(b(gate)arn)w)l"
  :commute   => "l(bus)at(m(w(train)ai(ca(seat)b)t)ap)e"
  :agenda    => "d(for(i(pen)n(desk)k)m)(fi(me(tea)mo)le)one"
  :allotment => "w(la(hose)w(pea)n)ee(rak(ros(slu(shed)g)e)e)d"
  :bedtime   => "s(lam(b(owl)ed)(ya(mo(star)th)wn)p)l(n(moon)ap)eep"
  :jumble    => "s(lam(c(r(coin)u(book)g)lock)p)ol(p(vas(hat)e)an)d"
  :racket    => "q(no(hor(ear)n)te)u(b(hum)an(song)d)ie(ha(d(tuba)rum)rp)t"
  :estuary   => "s(n(s(pier)and)e(o(sal(b(g(crab)ull)o(tide)a(wave)t)t)ar)t)ea"
}

pub table Kind | title: Str | least_letters: Int {
  brook        | "Brook"    | 17
  river        | "River"    | 26
  meander      | "Meander"  | 36
  delta        | "Delta"    | 20
}

pub const serial_count = 100_000

pub fn uncharted(kind: Kind, serial: Int) -> River {
  seed = (Int(kind) + 1) * serial_count + serial
  River {
    id: "{kind.name}-{serial}",
    name: "{kind.title} No. {serial}",
    note: "Not previously of interest.",
    chart: match kind {
      :delta => generate_delta(seed, kind.least_letters)
      else => generate(seed, kind.least_letters)
    },
  }
}

pub fn of_the_day(day: time.Date) -> River {
  River {
    id: "{day}",
    name: "River of {zone.format("%-d %b %Y", day.start_of_day())}",
    note: "Everyone gets the same one.",
    chart: generate(day.day_number(), Kind.river.least_letters),
  }
}

// An id is all that's needed to make a river again, so a link or a saved game holds just that.
pub fn find(id: Str) -> River? {
  if rivers.first_where(river => river.id == id) is some(river) { return river }
  if time.Date.parse(id) is some(day) { return of_the_day(day) }

  (kind, digits) = id.cut('-')
  serial = try (try digits).parse_digits(10)
  if serial < serial_count { uncharted(try Kind.from_name(kind), serial) } else { none }
}
