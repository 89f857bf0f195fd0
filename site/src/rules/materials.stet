// What a layer can be made of, and what it can look like.

pub table Family | label: Str {
  colour         | "Colours"
  transfer       | "Transfers"
  gilding        | "Gilding"
}

// The ranges are typical ones for bone china. They only start a layer off, and the clerk corrects
// them from the supplier's sheet.
pub table Material | label: Str | family: Family | low: Celsius | high: Celsius
    | is_dishwasher_safe: Bool | has_metal: Bool | usual_colour: Colour | usual_motif: Motif {
  in_glaze_colour   | "In-glaze colour"   | :colour   | 1020 | 1060 | true  | false | :mazarine | :rim_ground
  groundlay         | "Groundlay"         | :colour   | 820  | 880  | true  | false | :celeste  | :rim_ground
  enamel            | "Enamel"            | :colour   | 780  | 840  | true  | false | :apple    | :garland
  soft_enamel       | "Soft enamel"       | :colour   | 740  | 790  | false | false | :rose     | :flowers
  in_glaze_transfer | "In-glaze transfer" | :transfer | 1000 | 1050 | true  | false | :willow   | :trellis
  litho             | "Litho transfer"    | :transfer | 800  | 860  | true  | false | :iron_red | :blossoms
  copperplate       | "Copperplate print" | :transfer | 780  | 850  | true  | false | :sepia    | :foliage
  burnish_gold      | "Burnish gold"      | :gilding  | 740  | 790  | false | true  | :gold     | :lines
  bright_gold       | "Bright gold"       | :gilding  | 720  | 780  | false | true  | :gold     | :scrolls
  hard_gold         | "Hard-fired gold"   | :gilding  | 780  | 840  | true  | true  | :gold     | :beads
  platinum          | "Platinum"          | :gilding  | 730  | 790  | false | true  | :platinum | :lines
  mica_gold         | "Mica gold"         | :gilding  | 770  | 840  | true  | false | :gold     | :cypher
}

// The promise about microwaves rests on that column. Mica is the only gilding that isn't a metal.
claim every material: Material {
  material.has_metal == (material.family == :gilding and material != :mica_gold)
}

pub fn Material.colours(self) -> List<Colour> {
  if @family == :gilding { return [@usual_colour] }
  Colour.all.filter(colour => colour is not (:gold | :platinum))
}

// Nothing fuses to a glaze below this range, and no china survives above it.
pub type Celsius = Int where 400 <= it <= 1400, "Enter a whole number of degrees, from 400 to 1400."

pub table Colour | label: Str        | hex: Literal {
  mazarine       | "Mazarine blue"   | "#1d2f7c"
  willow         | "Willow blue"     | "#4569b2"
  celeste        | "Celeste"         | "#74bfca"
  brunswick      | "Brunswick green" | "#1f5a48"
  apple          | "Apple green"     | "#7fa65a"
  primrose       | "Primrose"        | "#eed677"
  iron_red       | "Iron red"        | "#c4502f"
  claret         | "Claret"          | "#7c1f3a"
  rose           | "Rose"            | "#df7f9b"
  sepia          | "Sepia"           | "#5c4433"
  ivory          | "Ivory"           | "#f8f0d9"
  gold           | "Gold"            | "#c39a3a"
  platinum       | "Platinum"        | "#a3a9b1"
}

pub table Motif | label: Str {
  rim_ground    | "Rim ground"
  well_ground   | "Well ground"
  panels        | "Panels"
  trellis       | "Trellis"
  garland       | "Garland"
  blossoms      | "Blossoms"
  scrolls       | "Scrolls"
  beads         | "Beads"
  foliage       | "Centre foliage"
  flowers       | "Centre flowers"
  cypher        | "Cypher"
  lines         | "Edge and verge lines"
}
