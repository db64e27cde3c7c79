// A link or a saved game holds only a river's id, so an id has to open the same letters for good.
// If one of these tests fails, players would lose their lakes. So don't just copy in the new
// answer: give a new generator or word list ids of its own.
import codec
import sha256 { sha256 }
import time
import ../words/words
import ./atlas

fn letters_of(id: Str) -> Text {
  (atlas.find(id) else panic("that id names no river")).chart.letters.utf8_lossy()
}

// Stands for a list that's too long to write out.
pub fn fingerprint(lines: [Text]) -> Text { codec.hex(sha256(lines.join("\n"))[..8]) }

test letters_of {
  "shallow"       => "cremudedashallowlm"
  "elevenses"     => "flapteaocakett"
  "drizzle"       => "dachmistaraintoatmp"
  "breakfast"     => "fubheggameatojamastnll"
  "muck"          => "hrmudamilchayobgatearnwl"
  "commute"       => "lbusatmwtrainaicaseatbtape"
  "agenda"        => "dforipenndeskkmfimeteamoleone"
  "allotment"     => "wlahosewpeaneerakrosslushedgeed"
  "bedtime"       => "slambowledyamostarthwnplnmoonapeep"
  "jumble"        => "slamcrcoinubookglockpolpvashateand"
  "racket"        => "qnohorearnteubhumansongdiehadtubarumrpt"
  "estuary"       => "snspierandeosalbgcrabullotideawavettartea"
  "0001-01-01"    => "debtipflagemthisellothermet"
  "2027-01-08"    => "humoleateaflourprewausedgeman"
  "2027-03-01"    => "thabitcaneartherollldnewtube"
  "2028-02-29"    => "tshopenpascarustrfintoneatwar"
  "9999-12-31"    => "shthemrarestepadeeprtagoldxip"
  "brook-0"       => "ccoacanoechownustart"
  "brook-99999"   => "rsoneaturwarampride"
  "river-0"       => "plrotopastanpcupitskisseace"
  "river-99999"   => "lectrathumbhidmothearealrek"
  "meander-0"     => "cbolhopetthechoathinirontiletonesttworn"
  "meander-99999" => "sevnodmashotheytendreppostentraporkw"
  "delta-0"       => "sitsaltslapegloveachesure"
  "delta-7"       => "attartoureachasharmid"
  "delta-99999"   => "hidripeafrawinaleafernrt"
}

test "every daily river of 2027 keeps its letters" {
  set_time_limit(120s)
  new_year = time.Date.parse("2027-01-01") else panic("it's a date")
  days = List.filled_by(365, i => new_year.plus_days(i) else panic("it's within the year"))
  expect fingerprint(days.map(day => letters_of("{day}"))) == "3be0b2a306ea6e69"
}

test "a hundred uncharted rivers of each length keep their letters" {
  set_time_limit(120s)
  ids = ["brook", "river", "meander"].flat_map(
    kind => List.filled_by(100, i => "{kind}-{i * 1009}")
  )
  expect fingerprint(ids.map(id => letters_of(id))) == "f62e95ceeabfe5d7"
}

test "a hundred deltas keep their letters" {
  set_time_limit(120s)
  expect fingerprint(List.filled_by(100, i => letters_of("delta-{i * 1009}"))) == "645af1468fe28e2e"
}

// One changed word alters only a few rivers, which the samples above could miss.
test "the everyday words, which rivers are drawn from, stay as they are" {
  expect (words.everyday.size, fingerprint(words.everyday)) == (1540, "eaa1136cf2fb5b9d")
}

// A saved game stops at the first lake that's no longer a word. If words have only been added,
// nobody loses anything, and this one answer can be replaced.
test "the vocabulary, which saved lakes are spelled from, stays as it is" {
  expect (words.vocabulary.size, fingerprint(words.vocabulary)) == (43_655, "3deb8eae13e138da")
}
