// The orders that a first visit starts with. One can be made, and two show what the form catches.
import ./layers { Layer }
import ./orders { Order, Piece }

pub fn all() -> List<Order> { [trentham(), gilt_under_blue(), hotel_service()] }

pub fn trentham() -> Order {
  Order(
    1001,
    customer: "Mrs Imogen Ashworth",
    pattern: "Trentham",
    notes: "Match the blue to the family's 1912 tureen, which is in the pattern safe.",
    layers: [
      Layer { ..Layer(1, :in_glaze_colour), name: "Mazarine ground" },
      Layer { ..Layer(2, :groundlay), colour: :ivory, motif: :panels, beneath: [1] },
      Layer { ..Layer(3, :soft_enamel), name: "Rosebuds", motif: :blossoms, beneath: [2] },
      Layer {
        ..Layer(4, :copperplate),
        name: "Printed leaves",
        colour: :brunswick,
        takes_cover_unfired: true,
      },
      Layer {
        ..Layer(5, :enamel),
        name: "Painted roses",
        colour: :rose,
        motif: :flowers,
        beneath: [4],
      },
      Layer { ..Layer(6, :burnish_gold), motif: :scrolls, beneath: [1] },
      Layer { ..Layer(7, :burnish_gold), name: "Gold lines", beneath: [1] },
    ],
    pieces: [
      Piece { id: 1, name: "Dinner plate", quantity: 48 },
      Piece { id: 2, name: "Soup plate", quantity: 24 },
      Piece { id: 3, name: "Teacup", quantity: 24, without: [4, 5] },
      Piece { id: 4, name: "Saucer", quantity: 24, without: [2, 3, 4, 5] },
    ],
    is_example: true,
  )
}

// The customer has drawn the gold running under the blue.
pub fn gilt_under_blue() -> Order {
  Order(
    1002,
    customer: "The Master of St Chad's College",
    pattern: "High Table",
    layers: [
      Layer { ..Layer(1, :bright_gold), motif: :garland },
      Layer { ..Layer(2, :in_glaze_transfer), name: "Blue trellis", beneath: [1] },
      Layer { ..Layer(3, :enamel), colour: :claret, motif: :cypher, lettering: "SC" },
      Layer { ..Layer(4, :burnish_gold), name: "Gold lines", beneath: [2] },
    ],
    pieces: [
      Piece { id: 1, name: "Dinner plate", quantity: 120 },
      Piece { id: 2, name: "Side plate", quantity: 120 },
    ],
    is_example: true,
  )
}

// The customer wants gilding, and a dishwasher and a microwave too.
pub fn hotel_service() -> Order {
  Order(
    1003,
    customer: "The Dovedale Hotel",
    pattern: "Morning Room",
    wishes: [:dishwasher, :microwave],
    layers: [
      Layer(1, :groundlay),
      Layer { ..Layer(2, :litho), colour: :ivory, motif: :garland, beneath: [1] },
      Layer { ..Layer(3, :litho), colour: :brunswick, motif: :cypher, lettering: "D" },
      Layer { ..Layer(4, :bright_gold), motif: :beads },
    ],
    pieces: [
      Piece { id: 1, name: "Breakfast plate", quantity: 200 },
      Piece { id: 2, name: "Breakfast cup", quantity: 160, without: [3] },
      Piece { id: 3, name: "Saucer", quantity: 160 },
    ],
    is_example: true,
  )
}
