// Links, routes, rivers and notes that several page tests use.
import ../rivers/atlas { Kind, River }

// The Shallow with MUD, REED and ALL. REED was pinched around MUD, and SHOW would finish it.
pub const three_lakes = "/?river=shallow&lakes=4-6,2-8,12-14"

// Delta No. 7 with no river left. Undo lets in ACID, which finishes it with mouths still missing.
pub const dry_delta = "/?river=delta-7&lakes=3-5,6-9,1-10,13-15,16-19,11-21"

// These finish Brook No. 0 as COW, and Delta No. 7 as ACID. Each river has three mouths.
pub const to_cow: [Str] = ["CANOE", "COACH", "STAR", "NUT"]
pub const to_acid: [Str] = ["TAR", "TOUR", "ATE", "HAS", "HARM"]

// These leave The Shallow with no word in it.
pub const to_ruin: [Str] = ["EMU", "ALLOW", "DASH", "ELM"]

// Each named river, a daily one, and each kind of uncharted one with its longest number.
pub fn rivers_of_each_name() -> List<River> {
  atlas.rivers
    + Kind.all.map(kind => atlas.uncharted(kind, atlas.serial_count - 1))
    + [atlas.find("2027-02-01") else panic("it's a date")]
}

// What the surveyor says of a link.
pub const been_here = "Somebody has been here first."
pub const not_all_followed = "The link couldn't all be followed."
