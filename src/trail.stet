// Where one copy's buses have been lately.
import ./world { World }

const seconds_per_sample = 5
const max_samples = 4 * 3600 / seconds_per_sample

pub data Sample { time: Size, positions: List<Int> }

// The oldest sample comes first.
pub type Trail { pub readonly samples: Deque<Sample> = Deque() }

pub fn Trail.new() -> Trail { Trail {} }

// Call this every second.
pub fn Trail.follow(edit self, world: World) {
  if world.now % seconds_per_sample != 0 { return }
  if @samples.size == max_samples { @samples.pop_front() }
  @samples.push_back(Sample {
    time: world.now,
    positions: world.buses.map(bus => world.position_of(bus)),
  })
}
