// Why dividing gives the same count of an inspection's stops as taking the flights one by one.
part of study

proof fn count_by_division(schedule: Schedule, inspection: Int, flown: Int, flights: Int) {
  require 0 <= flown <= flights and flights >= 1
  claim times_due(schedule, inspection, flown, flights)
    == if schedule.intervals.get(inspection) is some(some(interval)) {
      min(flown, flights - 1) / interval
    } else {
      0
    }

  if flown > 0 { count_by_division(schedule, inspection, flown - 1, flights) }
}

proof fn count_unshared(
  schedule: Schedule,
  inspection: Size,
  larger: Size,
  flown: Int,
  flights: Int,
) {
  require 0 <= flown <= flights and flights >= 1
  claim if schedule.intervals.get(inspection) is some(some(interval))
      and schedule.intervals.get(larger) is some(some(other)) {
    stops = min(flown, flights - 1) / interval
    rules.times_done(schedule, inspection, larger, flown, flights)
      == stops - stops / stops_per_shared(interval, other)
  }

  some(some(interval)) = schedule.intervals.get(inspection) else return
  some(some(other)) = schedule.intervals.get(larger) else return
  if flown == 0 { return }
  count_unshared(schedule, inspection, larger, flown - 1, flights)
  quotient_steps(flown, interval)
  if flown % interval == 0 {
    stop = flown / interval
    prove stop * interval == flown
    shared_stop(interval, other, stop)
    quotient_steps(stop, stops_per_shared(interval, other))
  }
}

proof fn quotient_steps(n: Int, divisor: Int) {
  require n >= 1, divisor >= 1
  claim n / divisor == (n - 1) / divisor + if n % divisor == 0 { 1 } else { 0 }
}

// Every nth stop of one interval is shared with the other, and no stop between those is.
proof fn shared_stop(interval: Flights, other: Flights, stop: Int) {
  require stop >= 1
  claim (stop * interval % other == 0) == (stop % stops_per_shared(interval, other) == 0)

  common = interval.gcd(other)
  period = other / common
  if stop * interval % other == 0 {
    divides_scaled_gcd(interval, other, stop, other)
    division_is_unique(stop, period, stop * common / other, 0)
  }
}

// This follows Euclid's algorithm.
proof fn divides_scaled_gcd(a: FlightCount, b: FlightCount, scale: Int, divisor: Int) {
  require scale >= 1, divisor >= 1, scale * a % divisor == 0, scale * b % divisor == 0
  claim scale * a.gcd(b) % divisor == 0
  decreases b

  if b > 0 { divides_scaled_gcd(b, a % b, scale, divisor) }
}
