import ./units { Distance }

pub data Tank {
  stand: Distance,  // how high its stand is, which is 0 if it sits on the roof
  low: Distance,    // the lowest working level of the water, above the outlet
  full: Distance,   // the level when it's full, above the outlet
} where low <= full
