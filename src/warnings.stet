// The warnings that an answer may carry.

// Only a chance has `never_reached`.
pub type Warning =
  | far_beyond_record
  | unconfirmed_threshold
  | abrupt_ceiling
  | heavy_tail
  | coarse_readings
  | never_reached

pub Warning is Shown {
  fn text(self) -> Text {
    match self {
      :far_beyond_record => "far beyond the record's length"
      :unconfirmed_threshold => "the shape wasn't seen to stay steady above the threshold"
      :abrupt_ceiling => "the peaks stop abruptly, as if capped, so the interval is unreliable"
      :heavy_tail => "the tail is very heavy, as when rare surges mix with ordinary peaks, "
        + "so the answer may be far too high"
      :coarse_readings => "the readings are coarsely rounded, so the level may be too low"
      :never_reached => "the fitted tail never reaches it, but the load may"
    }
  }
}
