// What a customer asks of a line's pictures.
import json { Json }
import sql { Row }
import time { Date }
import ./grid { Cloud, Picture, Sharpness }

// Every limit is inclusive.
pub data Terms { first_day: Date, last_day: Date, max_cloud: Cloud, min_sharpness: Sharpness }

pub Terms is Json
pub Terms is Row

pub fn Terms.accepts(self, picture: Picture) -> Bool {
  @first_day <= picture.taken_on <= @last_day
    and picture.cloud <= @max_cloud
    and picture.sharpness >= @min_sharpness
}
