// What a customer asks of a line's pictures.
import json { Json }
import sql { Row }
import time { Date }
import ./grid { Cloud, Picture, Sharpness }

pub type Days = Int where 0 <= it <= 3_650

// Every limit is inclusive.
pub data Terms {
  first_day: Date,
  last_day: Date,
  max_cloud: Cloud,
  min_sharpness: Sharpness,
  max_spread_days: Days? = none,  // between the line's oldest picture and its newest
  exclusive_days: Days = 0,       // for which nobody else gets a scene after this line does
}

pub Terms is Json
pub Terms is Row

pub fn Terms.accepts(self, picture: Picture) -> Bool {
  @first_day <= picture.taken_on <= @last_day
    and picture.cloud <= @max_cloud
    and picture.sharpness >= @min_sharpness
}

pub fn Terms.is_exclusive(self) -> Bool { @exclusive_days > 0 }

// Moments stop in about the year 20,000, which would cut a period short.
const year_10_000 = Moment.from_seconds(253_402_300_800)

pub fn Terms.exclusive_until(self, delivered_at: Moment) -> Moment? {
  claim (result is none) == (@exclusive_days == 0)
  claim if result is some(end) and delivered_at < year_10_000 {
    end - delivered_at == 24h * @exclusive_days
  }

  if @is_exclusive() { delivered_at + 24h * @exclusive_days } else { none }
}
