// Turns what an official entered into a judged mark. No other module can make or edit a Mark.
import error
import json { Json }
import sql { Row }
import ./athletics {
  Discipline, Hundredths, Metres, Offset, Seconds, Timing, Verdict, WindLimit, WindReading,
  is_rounded_up,
}
import ./wording { Athlete, is_legible }

// A sprint has `seconds` and `timing`, and a jump has `metres`.
pub data Entry is Json, Row {
  event_id: Int,
  athlete: Athlete,
  seconds: Seconds?,
  timing: Timing?,
  metres: Metres?,
  wind_mps: WindReading?,
}

// What the meet has configured for the entry's event.
pub data Terms is Row { kind: Discipline, wind_limit_mps: WindLimit, offset_seconds: Offset? }

// A mark keeps the limit and the offset that it was judged by. Its claims are also tested when it's
// read from the database.
pub type Mark {
  pub readonly entry: Entry,
  pub readonly wind_limit_mps: WindLimit,
  pub readonly offset_seconds: Offset?,
  pub readonly official_mark: Hundredths,
  pub readonly verdict: Verdict,
}
  claim (@verdict == :wind_missing) == (@entry.wind_mps is none)
  claim (@verdict == :eligible) == (@entry.wind_mps is some(wind) and wind <= @wind_limit_mps)
  claim (@offset_seconds is not none) == (@entry.timing == :hand)
  claim match (@entry.seconds, @entry.timing, @entry.metres) {
    (some(time), some(_), none) =>
      is_rounded_up(@official_mark, time.units + (@offset_seconds else 0).units)
    (none, none, some(metres)) => @official_mark == metres
    else => false
  }

pub Mark is Row

spec fn is_complete(entry: Entry, terms: Terms) -> Bool {
  match terms.kind {
    :sprint => entry.seconds is not none and entry.timing is not none and entry.metres is none
    :jump => entry.seconds is none and entry.timing is none and entry.metres is not none
  }
}

pub fn judge(entry: Entry, terms: Terms) -> Mark {
  // Wind is never a reason to refuse an entry: a mark without a reading is kept, as a rejection.
  claim succeeds
    == (is_legible(entry.athlete)
      and is_complete(entry, terms)
      and (entry.timing != :hand or terms.offset_seconds is not none))
  claim if succeeds {
    result.entry == entry and result.wind_limit_mps == terms.wind_limit_mps
  }

  claim if succeeds and entry.seconds is some(time) and entry.timing == :hand {
    result.offset_seconds == terms.offset_seconds
      and terms.offset_seconds is some(offset)
      and is_rounded_up(result.official_mark, time.units + offset.units)
  }

  claim if succeeds and entry.seconds is some(time) and entry.timing == :automatic {
    result.offset_seconds is none and is_rounded_up(result.official_mark, time.units)
  }

  claim if succeeds and entry.metres is some(metres) { result.official_mark == metres }

  wording.check_new_athlete(entry.athlete)
  (official_mark, offset_seconds) = convert(entry, terms)
  Mark {
    entry,
    wind_limit_mps: terms.wind_limit_mps,
    offset_seconds,
    official_mark,
    verdict: athletics.wind_verdict(entry.wind_mps, terms.wind_limit_mps),
  }
}

pub spec fn still_stands(mark: Mark, terms: Terms?) -> Bool {
  terms is some(today)
    and (mark.entry.timing != :hand or today.offset_seconds == mark.offset_seconds)
}

// A withdrawn mark doesn't hold its event or its offset in place, so either may have changed since.
// `terms` are today's, and are none if the event has been deleted.
pub fn check_still_stands(mark: Mark, terms: Terms?) {
  claim succeeds == still_stands(mark, terms)

  // A time never comes back with a conversion that the meet no longer uses.
  claim if succeeds and mark.entry.timing == :hand and mark.entry.seconds is some(time) {
    terms?.offset_seconds is some(offset)
      and is_rounded_up(mark.official_mark, time.units + offset.units)
  }

  today = terms else fail error.conflict("the mark's event has been deleted", code: "event_deleted")
  if mark.offset_seconds is some(offset) and today.offset_seconds != offset {
    fail error.conflict(
      "the hand time was converted with an offset of {offset}, which has since been changed",
      code: "offset_changed",
    )
  }
}

// Returns the mark as it's published, and the offset that went into it.
fn convert(entry: Entry, terms: Terms) -> (Hundredths, Offset?) {
  match (terms.kind, entry.seconds, entry.timing, entry.metres) {
    (:sprint, some(time), some(:automatic), none) => (athletics.round_automatic_time(time), none)
    (:sprint, some(time), some(:hand), none) => {
      offset = terms.offset_seconds
        else fail error.conflict("this distance has no hand-time offset yet", code: "no_offset")
      (athletics.convert_hand_time(time, offset), offset)
    }
    (:sprint, _, _, _) => fail error.bad_request("a sprint needs seconds and timing, and no metres")
    (:jump, none, none, some(metres)) => (metres, none)
    (:jump, _, _, _) => fail error.bad_request("a jump needs metres, and no seconds or timing")
  }
}
