// Which stops the hiker wants to visit, and in what order.
import ./stops { Places, Stop }
import ./terrain { Terrain }

// The lake, the hut and the summit, once each.
pub data Order { first: Stop, second: Stop, third: Stop }
  where first != second and first != third and second != third,
    first != :trailhead and second != :trailhead and third != :trailhead

pub fn Order.of(stops: [Stop]) -> Order? {
  [first, second, third] = stops else return none
  if stops.has(:trailhead) or first == second or first == third or second == third { return none }
  Order { first, second, third }
}

pub fn Order.stops(self) -> List<Stop> {
  claim every stop: Stop {
    result.count_of(stop) == if stop is :trailhead { 0 } else { 1 }
  }

  [@first, @second, @third]
}

pub const lake_first = Order { first: :lake, second: :hut, third: :summit }
const hut_first = Order { first: :hut, second: :lake, third: :summit }

// The order is automatic until she has one of her own. A skipped stop keeps its place in it.
pub data Route {
  own_order: Order? = none,
  skips_lake: Bool = false,
  skips_hut: Bool = false,
  skips_summit: Bool = false,
} where not (skips_lake and skips_hut and skips_summit)

pub fn Route.skips(self, stop: Stop) -> Bool {
  match stop {
    :trailhead => false
    :lake => @skips_lake
    :hut => @skips_hut
    :summit => @skips_summit
  }
}

// Skips a stop, or takes it back. Returns none for the trailhead, and for the last stop left.
pub fn Route.toggled(self, stop: Stop) -> Route? {
  claim (result is none)
    == (stop is :trailhead
      or every other: Stop { other is :trailhead or other == stop or @skips(other) })
  claim if result is some(route) {
    route.own_order == @own_order
      and every other: Stop { (route.skips(other) != @skips(other)) == (other == stop) }
  }

  skips_lake = @skips_lake != (stop is :lake)
  skips_hut = @skips_hut != (stop is :hut)
  skips_summit = @skips_summit != (stop is :summit)
  if stop is :trailhead or (skips_lake and skips_hut and skips_summit) { return none }
  Route { ..self, skips_lake, skips_hut, skips_summit }
}

// Taking the lower stop first saves climbing the same slope twice.
pub fn Route.order(self, terrain: Terrain, places: Places) -> Order {
  claim if @own_order is some(own) { result == own }

  @own_order else if terrain.rise(places.lake, places.hut) >= 0 { lake_first } else { hut_first }
}

test "any stop can be skipped but the last one left" {
  route = Route { skips_lake: true, skips_hut: true }
  expect Route { skips_lake: true }.toggled(:hut) == route
  expect route.toggled(:lake) == Route { skips_hut: true }
  expect route.toggled(:summit) is none and Route {}.toggled(:trailhead) is none
}
