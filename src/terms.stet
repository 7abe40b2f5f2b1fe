// What a customer asks of a line's pictures.
import json { Json }
import sql { Row }
import time { Date }
import ./grid { Cloud, Picture, Sharpness }

pub type Days = Int where 0 <= it <= 3_650

// Every limit is inclusive.
pub data Terms {
  first_day: Date,
  last_day: Date,
  max_cloud: Cloud,
  min_sharpness: Sharpness,
  max_spread_days: Days? = none,  // between the line's oldest picture and its newest
  exclusive_days: Days = 0,       // for which nobody else gets a scene after this line does
}

pub Terms is Json
pub Terms is Row

pub fn Terms.accepts(self, picture: Picture) -> Bool {
  @first_day <= picture.taken_on <= @last_day
    and picture.cloud <= @max_cloud
    and picture.sharpness >= @min_sharpness
}

pub fn Terms.is_exclusive(self) -> Bool { @exclusive_days > 0 }

// Moments stop in about the year 20,000, which would cut a period short.
const year_10_000 = Moment.from_seconds(253_402_300_800)

pub fn Terms.exclusive_until(self, delivered_at: Moment) -> Moment? {
  claim (result is none) == (@exclusive_days == 0)
  claim if result is some(end) and delivered_at < year_10_000 {
    end - delivered_at == 24h * @exclusive_days
  }

  if @is_exclusive() { delivered_at + 24h * @exclusive_days } else { none }
}

// The terms that a customer may ease. One that's none stays as it is.
pub data Relaxation {
  first_day: Date? = none,
  last_day: Date? = none,
  max_cloud: Cloud? = none,
  min_sharpness: Sharpness? = none,
  max_spread_days: Days? = none,
}

pub Relaxation is Json

// Returns none if any term would be tighter.
pub fn Terms.relaxed(self, asked: Relaxation) -> Terms? {
  // It's refused just when one of the values asks for more than the line does.
  claim (result is none)
    == ((asked.first_day is some(first) and first > @first_day)
      or (asked.last_day is some(last) and last < @last_day)
      or (asked.max_cloud is some(cloud) and cloud < @max_cloud)
      or (asked.min_sharpness is some(sharpness) and sharpness > @min_sharpness)
      or (asked.max_spread_days is some(days) and @allows_spread(days + 1)))

  // Any pictures that the line could hold before, it still can.
  claim if result is some(eased) {
    every picture: Picture { eased.accepts(picture) or not @accepts(picture) }
  }

  claim if result is some(eased) {
    every days: Int { eased.allows_spread(days) or not @allows_spread(days) }
  }

  claim if result is some(eased) { eased.exclusive_days == @exclusive_days }

  new = Terms {
    first_day: asked.first_day else @first_day,
    last_day: asked.last_day else @last_day,
    max_cloud: asked.max_cloud else @max_cloud,
    min_sharpness: asked.min_sharpness else @min_sharpness,
    max_spread_days: asked.max_spread_days else @max_spread_days,
    exclusive_days: @exclusive_days,
  }

  if new.is_as_loose_as(self) { new } else { none }
}

fn Terms.is_as_loose_as(self, other: Terms) -> Bool {
  is_as_wide = match @max_spread_days {
    none => true
    some(ours) => other.max_spread_days is some(theirs) and ours >= theirs
  }

  is_as_wide
    and @first_day <= other.first_day
    and @last_day >= other.last_day
    and @max_cloud >= other.max_cloud
    and @min_sharpness <= other.min_sharpness
}

// The line may hold two pictures that were taken this many days apart.
spec fn Terms.allows_spread(self, days: Int) -> Bool {
  most = @max_spread_days else return true
  days <= most
}
