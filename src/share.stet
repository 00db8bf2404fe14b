// Some of the ways that the beams could lie, out of all of them.
pub data Share { part: Size, whole: Size } where part <= whole

// Rounding never passes a near thing off as a sure one.
pub fn Share.percent(self) -> Text {
  claim (result == "0%") == (@part == 0)
  claim (result == "100%") == (0 < @part and @part == @whole)
  claim (result == "under 1%") == (0 < 200 * @part < @whole)
  claim (result == "over 99%") == (0 < 200 * (@whole - @part) <= @whole)
  claim every n in 1..100 {
    if (2 * n - 1) * @whole <= 200 * @part < (2 * n + 1) * @whole { result == "{n}%" }
  }

  if @part == 0 { return "0%" }
  if @part == @whole { return "100%" }

  // Halves go up.
  nearest = (i128(@part) * 200 + @whole) / (2 * @whole)
  match nearest {
    0 => "under 1%"
    100 => "over 99%"
    else => "{nearest}%"
  }
}
