// For the tests of dimming, in picture.tests.
pub const main_colors = [
  deep_sea,
  swell,
  sand,
  forest,
  cloud_top,
  storm_rim,
  storm_heart,
  lightning,
]
