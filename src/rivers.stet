// The rivers that the game offers, from the easiest to the hardest.
import ./land { Tile }
import ./river { Band, River }

const six_plan: Str = embed "plans/six.txt"
const strangers_plan: Str = embed "plans/strangers.txt"
const chute_plan: Str = embed "plans/chute.txt"
const thorns_plan: Str = embed "plans/thorns.txt"

pub const all: List<River> = [
  River {
    name: "The First Six",
    advice: "Six will go. The rest are behind the brush, and can't see them.",
    plan: six_plan,
    budget: 10,
    bands: [
      Band { size: 6, boldest: 2, most_timid: 3, home: Tile { column: 19, row: 8 } },
      Band { size: 794, boldest: 6, most_timid: 24, home: Tile { column: 19, row: 12 } },
      Band { size: 1200, boldest: 20, most_timid: 56, home: Tile { column: 20, row: 13 } },
    ],
    seed: 1,
  },
  River {
    name: "Strangers",
    advice: "The bold keep to the middle, and the timid keep apart. Grazing mixes them.",
    plan: strangers_plan,
    budget: 12,
    bands: [
      Band { size: 500, boldest: 1, most_timid: 20, home: Tile { column: 21, row: 11 } },
      Band { size: 900, boldest: 14, most_timid: 44, home: Tile { column: 5, row: 13 } },
      Band { size: 800, boldest: 35, most_timid: 66, home: Tile { column: 36, row: 13 } },
    ],
    seed: 2,
  },
  River {
    name: "The Chute",
    advice: "There's courage to spare, a wide way down, and one way out.",
    plan: chute_plan,
    budget: 16,
    bands: [
      Band { size: 1500, boldest: 0, most_timid: 16, home: Tile { column: 17, row: 11 } },
      Band { size: 1500, boldest: 10, most_timid: 50, home: Tile { column: 19, row: 13 } },
    ],
    seed: 3,
  },
  River {
    name: "Thorn Gates",
    advice: "The bold go in at the rapids, out of everyone's sight. Bring them together.",
    plan: thorns_plan,
    budget: 30,
    bands: [
      Band { size: 400, boldest: 1, most_timid: 16, home: Tile { column: 4, row: 11 } },
      Band { size: 1100, boldest: 12, most_timid: 45, home: Tile { column: 19, row: 15 } },
      Band { size: 900, boldest: 35, most_timid: 72, home: Tile { column: 35, row: 12 } },
    ],
    seed: 4,
  },
]
