// The rivers that were made by hand, from the shortest lesson to the longest.
import ../rules/chart { Chart }

pub data River { key id: Text, name: Text, note: Text, chart: Chart }

// A river that couldn't be finished would stop the build here.
pub const rivers: List<River> = Charted.all.map(entry => River {
  id: entry.name,
  name: entry.title,
  note: entry.note,
  chart: Chart.parse(bends_of(entry)) else panic("a river in the atlas has a rare word"),
})

table Charted | title: Str             | note: Str {
  shallow     | "The Shallow"          | "Suitable for beginners and ducks."
  elevenses   | "The Elevenses"        | "Rises near a kettle."
  drizzle     | "The Drizzle"          | "Bring something to wear."
  breakfast   | "The Little Breakfast" | "Navigable until ten."
  muck        | "The Muck"             | "Passes through a farm, and shows it."
  commute     | "The Commute"          | "Subject to delays."
  agenda      | "The Agenda"           | "Drains a small office."
  allotment   | "The Allotment"        | "Somebody's garden, formerly."
  bedtime     | "The Long Bedtime"     | "Surveyed after dark."
  jumble      | "The Jumble"           | "Everything must go."
  racket      | "The Racket"           | "Audible from the road."
  estuary     | "The Great Estuary"    | "Nearly the seaside."
}

table bends_of(river: Charted) -> Str {
  :shallow   => "c(re(mud)ed)a(sh(all)ow)lm"
  :elevenses => "fla(p(tea)o(cake)t)t"
  :drizzle   => "da(c(h(mist)a(rain)t)oat)mp"
  :breakfast => "fu(b(h(egg)am)ea(to(jam)ast)n)ll"
  :muck      => "h(r(mud)am)il(c(hay)o(b(gate)arn)w)l"
  :commute   => "l(bus)at(m(w(train)ai(ca(seat)b)t)ap)e"
  :agenda    => "d(for(i(pen)n(desk)k)m)(fi(me(tea)mo)le)one"
  :allotment => "w(la(hose)w(pea)n)ee(rak(ros(slu(shed)g)e)e)d"
  :bedtime   => "s(lam(b(owl)ed)(ya(mo(star)th)wn)p)l(n(moon)ap)eep"
  :jumble    => "s(lam(c(r(coin)u(book)g)lock)p)ol(p(vas(hat)e)an)d"
  :racket    => "q(no(hor(ear)n)te)u(b(hum)an(song)d)ie(ha(d(tuba)rum)rp)t"
  :estuary   => "s(n(s(pier)and)e(o(sal(b(g(crab)ull)o(tide)a(wave)t)t)ar)t)ea"
}

expect rivers[0].chart.letters == "cremudedashallowlm".bytes
