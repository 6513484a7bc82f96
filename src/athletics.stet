// The sport's rules: how wind decides a verdict, and how a time is converted.
import json { Json }
import sql { Row }

// Wind is a whole number of tenths, written in metres per second as a gauge shows it. If it were
// written as a count of tenths, JSON's 3.0 would be read as 0.3 m/s. A headwind is negative.
pub type Wind = Decimal(1)

// These bounds are far beyond any real value, but refuse a limit of 20 that was meant as tenths.
pub type WindReading = Wind where -100 < it < 100
pub type WindLimit = Wind where -10 < it < 10
pub type Seconds = Decimal(3) where 0 < it <= 86_400
pub type Metres = Hundredths where 0 < it <= 1_000

// A negative offset would make a hand time faster than the watch said.
pub type Offset = Decimal(3) where 0 <= it <= 60

// A mark as it's published, in seconds or in metres.
pub type Hundredths = Decimal(2)

pub type Discipline = sprint | jump
pub Discipline is Json
pub Discipline is Row

pub type Timing = automatic | hand
pub Timing is Json
pub Timing is Row

pub type Verdict = eligible | wind_assisted | wind_missing
pub Verdict is Json
pub Verdict is Row

pub fn wind_verdict(reading: WindReading?, limit: WindLimit) -> Verdict {
  claim (result == :wind_missing) == (reading is none)
  claim (result == :eligible) == (reading is some(wind) and wind.units <= limit.units)

  measured = reading else return :wind_missing
  if measured <= limit { :eligible } else { :wind_assisted }
}

// Says that `rounded` is the first whole hundredth that isn't below `thousandths`.
pub spec fn is_rounded_up(rounded: Hundredths, thousandths: Int) -> Bool {
  thousandths <= rounded.units * 10 < thousandths + 10
}

pub fn convert_hand_time(time: Seconds, offset: Offset) -> Hundredths {
  claim is_rounded_up(result, time.units + offset.units)

  Hundredths.units((time.units + offset.units).ceil_div(10))
}

pub fn round_automatic_time(time: Seconds) -> Hundredths {
  claim is_rounded_up(result, time.units)

  Hundredths.units(time.units.ceil_div(10))
}

// Nobody gains by being timed by hand, and conversion never puts a slower runner ahead.
pub proof fn conversion_is_fair(faster: Seconds, slower: Seconds, offset: Offset) {
  require faster <= slower
  claim convert_hand_time(faster, offset) >= round_automatic_time(faster)
  claim convert_hand_time(faster, offset) <= convert_hand_time(slower, offset)
}
