// The news that's shown over a loop.
import extra/tui { Run, Style }
import ./gaps
import ./look
import ./world { World }

// Buses are announced as a bunch when they're this many times closer than an even spacing.
const bunch_ratio = 8

// Says what the policy is doing to a bus, or else how badly the buses have bunched.
pub fn latest(world: World) -> Run {
  for number, bus in world.buses {
    measure = bus.measure() else continue
    stop = world.route.stops[bus.stop].name
    gap = world.gaps_around(number)
    doing = match measure {
      :hold => "held at {stop}: {look.span(gap.ahead)} ahead, {look.span(gap.behind)} behind"
      :skip => "skipped pickups at {world.route.stops[world.route.stop_before(bus.stop)].name}"
      :turn if bus.activity is :emptying => "putting everyone off at {stop}"
      :turn => "turning early, to {stop}"
    }

    return Run {
      text: "{look.bus_letter(number)} {doing}",
      style: Style { color: look.color_of(measure), bold: true },
    }
  }

  max_gap = world.length / world.buses.size / bunch_ratio
  bunch = gaps.largest_bunch(world.spots(), world.length, max_gap)
  Run { text: if bunch > 1 { "{bunch} buses at once" } else { "" }, style: look.alarm }
}
