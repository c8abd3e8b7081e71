// The thresholds that a user can change. All but the last are in minutes.

pub type Minutes = Int where 0 <= it <= 1 << 36  // Every Duration fits in this.
pub type Count = Int where it >= 1

pub data Tuning {
  min_meeting: Minutes = 5,
  max_pause: Minutes = 10,
  max_still: Minutes = 30,
  max_silence: Minutes = 120,
  grace: Minutes = 5,
  abandoned_after: Count = 3,
}
