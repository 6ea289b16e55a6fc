// The measures that the library works in, and what curators set for each variety. The upper bounds
// are only there to keep nonsense out.
import json { Json }
import unicode

pub type Packets = Int where 0 <= it <= 1_000_000
pub type SomePackets = Packets where it >= 1
pub type Plants = Int where 0 <= it <= 1_000_000
pub type SomePlants = Plants where it >= 1
pub type Seeds = Int where 0 <= it <= 1_000_000
pub type SomeSeeds = Seeds where it >= 1
pub type Days = Int where 1 <= it <= 1_000_000
pub type Percent = Int where 1 <= it <= 100

pub type Hundredths = Decimal(2)
pub type Meters = Hundredths where 0 <= it <= 1_000_000

pub type Name = Text
  where 1 <= it.char_count() <= 200 and not it.is_blank(), "must be 1 to 200 characters"

// Two varieties' names clash if they have the same key. Invisible characters are dropped first,
// since one may split a run of whitespace, or a letter from its accent.
pub fn clash_key(name: Str) -> Text {
  var visible = ""
  for char in name.chars {
    if char is not '\u{ad}' | '\u{200b}' | '\u{2060}' | '\u{feff}' { visible.push_char(char) }
  }

  unicode.name_key(unicode.words(visible).join(" "))
}

pub data Variety {
  name: Name,
  min_plants: SomePlants,
  min_isolation_meters: Meters,
  viable_days: Days,
  reserve_packets: Packets,
  min_germination_percent: Percent = 70,
  retest_days: Days = 365,
}

pub Variety is Json
