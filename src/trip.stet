// One rider's journey in one copy of the route, and where their time went.
import ./demand { Rider }

pub type Place = waiting_at(Size) | on_bus(Size) | arrived

// `waited` and `rode` cover the time up to `since`, when the rider last changed place. The time
// from then on follows from the clock, so no code has to remember to count it.
pub type Trip {
  pub readonly rider: Rider,
  pub readonly place: Place,
  pub readonly since: Size,
  waited: Size = 0,
  rode: Size = 0,
  // The part of the ride that was spent idle at holding points.
  pub seconds_held: Size = 0,
  pub was_left_behind: Bool = false,
  pub readonly was_put_off: Bool = false,
}
  claim @rider.appeared + @waited + @rode == @since

pub fn Trip.new(rider: Rider) -> Trip {
  claim not result.was_left_behind

  Trip { rider, place: :waiting_at(rider.origin), since: rider.appeared }
}

pub fn Trip.waiting_time(self, now: Size) -> Int {
  if @place is :waiting_at(_) { @waited + now - @since } else { @waited }
}

pub fn Trip.riding_time(self, now: Size) -> Int {
  if @place is :on_bus(_) { @rode + now - @since } else { @rode }
}

pub fn Trip.total_time(self, now: Size) -> Int {
  // Every second counts, from turning up until arriving.
  claim result == (if @place is :arrived { @since } else { now }) - @rider.appeared

  @waiting_time(now) + @riding_time(now)
}

pub fn Trip.board(edit self, bus: Size, now: Size) {
  require @place is :waiting_at(_) and now >= @since

  claim @place == :on_bus(bus)
  claim @waiting_time(now) == (old self).waiting_time(now)
  claim @riding_time(now) == (old self).riding_time(now)

  @waited += now - @since
  @since = now
  @place = :on_bus(bus)
}

pub fn Trip.get_off(edit self, stop: Size, now: Size) {
  require @place is :on_bus(_) and now >= @since

  // The clock stops only at the rider's own stop. Anywhere else, they're waiting again.
  claim @place == if stop == @rider.destination { :arrived } else { :waiting_at(stop) }
  claim @waiting_time(now) == (old self).waiting_time(now)
  claim @riding_time(now) == (old self).riding_time(now)

  @rode += now - @since
  @since = now
  if stop == @rider.destination {
    @place = :arrived
  } else {
    @place = :waiting_at(stop)
    @was_put_off = true
  }
}
