// The lemma that a crop with the print's ratio is a whole number of units tall.
part of ratios

pub proof fn is_whole_units(ratio: Ratio, unit: Ratio, height: Int) {
  require unit.is_unit_of(ratio), height > 0, height * ratio.width % ratio.height == 0
  claim height % unit.height == 0

  spec crop = Region { left: 0, top: 0, width: height * ratio.width / ratio.height, height }
  prove crop.width * ratio.height == crop.height * ratio.width
}
