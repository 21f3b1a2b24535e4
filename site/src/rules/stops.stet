import ./grid { Point }

pub table Stop | label: Str {
  trailhead    | "Trailhead"
  lake         | "Lake"
  hut          | "Hut"
  summit       | "Summit"
}

pub data Places { trailhead: Point, lake: Point, hut: Point, summit: Point }

pub fn Places.at(self, stop: Stop) -> Point {
  match stop {
    :trailhead => @trailhead
    :lake => @lake
    :hut => @hut
    :summit => @summit
  }
}
