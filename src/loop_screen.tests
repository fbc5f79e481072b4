import ./helpers { hexagon }

// Bus A loses a minute at stop 0, and bus B is held at stop 4 from time 100.
fn world_with_a_hold(policy: Policy) -> World {
  var world = World.new(hexagon(2, 50))
  world.step(helpers.crowd(20, 0, 5) + helpers.crowd(11, 2, 3) + helpers.crowd(2, 5, 0), policy)
  while world.now < 110 { world.step([], policy) }
  world
}

test "a loop shows its buses and their loads, the queues, and the gaps of a bus that's held" {
  var policy = Policy.unchanged(hexagon(2, 50)), session = ui.Session.new((70, 10))
  policy.toggle(:hold, 4)
  world = world_with_a_hold(policy)
  frame = session.render((edit provider) => with ui.View = edit provider {
    one_copy("Yours", world, policy, none)
  })

  // A is 50 seconds around the loop of 600, and B is 400.
  expect frame.text().lines() == [
    "Yours  13 waiting            B held at Stop 4: 4:10 ahead, 5:50 behind",
    "                    Stop 1                Stop 2",
    "                                           ⣿⡆11",
    "  ╭──────A 20▸─────────●─────────────────────●─────────────────────╮",
    "  │   Stop 0                                              Stop 3   │",
    "  ●                                                                ●",
    "  │                                                                │",
    "  ╰────────────────────●───────────────────‖B  0───────────────────╯",
    "                      ⡄2",
    "                    Stop 5                Stop 4",
  ]
}
