// The rings that there are to play, and how each one's grains are laid out.
import math { tau }
import random
import ./motion { Motion }

// Grains begin in lanes that are too far apart to touch, and those in one lane keep pace with each
// other. So nothing collides until the moon disturbs it.
const lane_width = 0.0145
const grains_a_lane = 50

// A run of lanes, counted outward from the one at `inner`.
pub data Band { inner: F64, lanes: Int }

pub fn Band.width(self) -> F64 { F64(@lanes - 1) * lane_width }
pub fn Band.middle(self) -> F64 { @inner + @width() / 2.0 }

pub data Level {
  title: Text,
  story: Text,
  bands: List<Band>,
  // This is how many grains the world needs.
  target: Int,
  sticking_speed: F64 = 35.0,
  moon_start: F64 = 1.5,
  // Dust that comes nearer the star than this boils away.
  heat: F64 = 0.5,
  // The heat reaches this much further each second.
  heat_growth: F64 = 0.0,
  // A world earns a medal if it's grown within this time.
  par_seconds: Int,
}

pub const levels: List<Level> = [
  Level {
    title: "First Light",
    story: "One calm ring. Ease up to its edge, and follow the edge as it gives way.",
    bands: [Band { inner: 0.8, lanes: 28 }],
    target: 950,
    par_seconds: 95,
  },
  Level {
    title: "The Divide",
    story: "Neither band holds enough for a world. Herd one across the gap to the other.",
    bands: [Band { inner: 0.72, lanes: 12 }, Band { inner: 1.02, lanes: 12 }],
    target: 860,
    par_seconds: 140,
  },
  Level {
    title: "Snow Line",
    story: "These grains are brittle ice, and break at a lower speed. Keep your distance.",
    bands: [Band { inner: 0.76, lanes: 28 }],
    target: 1180,
    sticking_speed: 30.0,
    par_seconds: 120,
  },
  Level {
    title: "The Hearth",
    story: "This ring lies at the edge of the fire, so there's no room to herd it inward for long.",
    bands: [Band { inner: 0.72, lanes: 32 }],
    target: 1250,
    heat: 0.68,
    par_seconds: 115,
  },
  Level {
    title: "Waking Star",
    story: "The star is growing hotter. Start from inside, and drive the dust out ahead of the heat.",
    bands: [Band { inner: 0.62, lanes: 14 }, Band { inner: 0.9, lanes: 14 }],
    target: 950,
    moon_start: 0.3,
    heat_growth: 0.003,
    par_seconds: 130,
  },
]

pub fn Level.grain_count(self) -> Int { @bands.sum(band => band.lanes) * grains_a_lane }

pub fn Level.grains(self, seed: Int) -> List<Motion> {
  var rng = random.new(seed), grains = List<Motion>()
  for band in @bands {
    for lane in 0..band.lanes {
      orbit = band.inner + F64(lane) * lane_width
      turn = rng.float()
      for place in 0..grains_a_lane {
        slot = F64(place) + turn + 0.8 * rng.float()
        grains.push(Motion.circling(orbit, slot / F64(grains_a_lane) * tau))
      }
    }
  }

  grains
}
