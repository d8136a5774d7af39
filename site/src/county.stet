// What's out there on a night: the sights and the villages, which lie north of the launch field.
import ./dice { Dice, NightNumber }
import ./land { Land, lake_spacing }
import ./vector { Vector }

pub table Kind | title: Str {
  fair         | "Fair"
  ferry        | "Ferry"
  greenhouses  | "Greenhouses"
  castle       | "Castle"
  stones       | "Stones"
  observatory  | "Observatory"
  wedding      | "Wedding"
  football     | "Football"
}

// A county has two sights of each kind, and this is what she writes in her log about each.
table note_on(kind: Kind, is_second: Bool) -> Str {
  :fair        | false => "The big wheel turned below us, and the organ came up in scraps."
  :fair        | true  => "The swingboats rose to meet us, and the air smelled of burnt sugar."
  :ferry       | false => "It crossed with one cart aboard, and towed its lamps behind it in the water."
  :ferry       | true  => "The ferryman rang his bell for us, and the sound came back off both banks."
  :greenhouses | false => "Rows of glass, lit like lanterns, with summer shut up inside."
  :greenhouses | true  => "Someone went down the rows with a can, and the panes steamed behind her."
  :castle      | false => "Every window was awake. Somebody on the tower raised a glass to us."
  :castle      | true  => "The moon lay in the courtyard, and jackdaws grumbled along the walls."
  :stones      | false => "A fire burned in the ring, and long shadows walked round it."
  :stones      | true  => "We counted them twice, by the light of the embers, and got two answers."
  :observatory | false => "The dome stood open. I hope that we were written down as a comet."
  :observatory | true  => "The great telescope swung slowly round, and looked straight past us."
  :wedding     | false => "Lanterns hung all through the orchard, and the dancers stopped to wave."
  :wedding     | true  => "A fiddle was going under the apple trees, and the bride threw us a flower."
  :football    | false => "A roar went up as we passed. It was for a goal, but we bowed."
  :football    | true  => "The pitch shone green under its lamps, and the goalkeeper looked up too long."
}

pub data Sight { kind: Kind, name: Text, note: Text, spot: Vector }
pub data Village { name: Text, spot: Vector }

// She has seen a sight once she has drifted this close to it, at any height.
pub const reach = 240.0

pub fn Sight.is_under(self, spot: Vector) -> Bool { @spot.distance_to(spot) <= reach }

pub data County { sights: List<Sight>, villages: List<Village> }

pub const county_half_width = 2700.0
pub const county_length = 5200.0

const village_count = 11

// Two sights are never within reach at once.
const elbow_room = 560.0

const name_beginnings: List<Text> = [
  "Alder", "Barrow", "Cold", "Dun", "Elm", "Fox", "Glim", "Hazel", "Ivy", "Kings", "Lark", "Marl",
  "Nether", "Otter", "Pen", "Quarn", "Rook", "Sallow", "Thorn", "Ulver", "Wren", "Yarrow", "Ash",
  "Bramble", "Crow", "Heron", "Moth", "Withy",
]

const name_endings: List<Text> = ["by", "combe", "ford", "ley", "mere", "stow", "ton", "wick"]

// Hands out names and spots that haven't been used yet.
type Surveyor { dice: Dice, beginnings: List<Text>, taken: List<Vector> }

fn Surveyor.name(edit self) -> Text {
  beginning = @beginnings.pop() else panic("there are more places than names")
  beginning + name_endings[@dice.below(name_endings.size)]
}

// The county is less than half full by the end, so this finds room in a few tries.
fn Surveyor.free_spot(edit self, land: Land) -> Vector {
  loop {
    spot = Vector {
      x: @dice.between(-county_half_width, county_half_width),
      y: @dice.between(300.0, county_length),
    }

    is_by_river = (spot.x - land.valley_middle(spot.y).x).abs() < 340.0
    if not is_by_river
        and not land.is_water(spot)
        and is_level(land, spot)
        and @taken.all(other => other.distance_to(spot) > elbow_room) {
      @taken.push(spot)
      return spot
    }
  }
}

fn is_level(land: Land, spot: Vector) -> Bool {
  height = land.height_at(spot)
  [(80.0, 0.0), (-80.0, 0.0), (0.0, 80.0), (0.0, -80.0)].all(
    ((x, y)) => land.height_at(spot + Vector { x, y }).is_near(height, 16.0)
  )
}

pub fn County.new(night: NightNumber, land: Land) -> County {
  var dice = Dice(night, :county)
  beginnings = dice.shuffled(name_beginnings)
  lakes = [0.5, 1.5].map(lake => land.river_middle(lake * lake_spacing))

  // One village is on the slope above the launch field, so there's smoke to read from the start.
  neighbor = land.valley_middle(330.0) + Vector { x: 370.0 }
  var surveyor = Surveyor { dice, beginnings, taken: lakes + [land.home(), neighbor] }

  var sights = List<Sight>()
  for kind in Kind.all {
    for i, lake in lakes {
      spot = if kind == :ferry { lake } else { surveyor.free_spot(land) }
      name = "{surveyor.name()} {kind.title}"
      sights.push(Sight { kind, name, note: note_on(kind, i == 1), spot })
    }
  }

  var villages: List<Village> = [Village { name: surveyor.name(), spot: neighbor }]
  while villages.size < village_count {
    villages.push(Village { name: surveyor.name(), spot: surveyor.free_spot(land) })
  }

  County { sights, villages }
}
