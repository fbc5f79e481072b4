// The two live loops, one above the other.
import extra/term_ui as ui
import extra/tui { Run }
import ./app { App }
import ./comparison { Tally }
import ./figures { Changes }
import ./look
import ./loop_news
import ./loop_road { Scene }
import ./policy { Policy }

pub fn show(app: App) {
  both_copies(app)
  comparison = app.experiment.compare()
  ui.row(gap: 2, () => {
    stop = tui.truncate(app.route().stops[app.selected_stop].name, 12)
    ui.styled_text(summary(stop, comparison.by_stop[app.selected_stop]), wraps: false, width: :fill)
    ui.styled_text(summary("Everyone", comparison.overall), wraps: false)
  })
}

fn summary(group: Str, tally: Tally) -> List<Run> {
  Changes { wait, ride, .. } = figures.changes(tally)
  [
    Run { text: group, style: look.strong },
    Run { text: " wait " },
    Run { text: look.change(wait), style: look.for_change(wait) },
    Run { text: " ride " },
    Run { text: look.change(ride), style: look.for_change(ride) },
  ]
}

fn both_copies(app: App) {
  // The loops are the same size, so that buses in the same place are drawn in the same place. Both
  // know the selected stop, so that the same queues leave room for the same counts.
  selected = app.selected_stop
  no_changes = Policy.unchanged(app.route())
  yours = Scene {
    world: app.experiment.yours,
    policy: app.policy(),
    selected,
    highlighted: selected,
  }

  baseline = Scene { world: app.experiment.baseline, policy: no_changes, selected }
  ui.with_size((_, rows) => {
    ui.column(height: :fixed(rows / 2), () => one_copy(look.yours_title, yours))
    ui.column(height: :fixed(rows / 2), () => one_copy(look.baseline_title, baseline))
  })
}

fn one_copy(title: Str, scene: Scene) {
  ui.row(gap: 2, () => {
    ui.label(title, style: look.strong)
    ui.label("{scene.world.waiting_count()} waiting", style: look.muted)
    ui.styled_text([loop_news.latest(scene.world)], wraps: false, align: :right, width: :fill)
  })

  ui.canvas((edit frame) => loop_road.draw(edit frame, scene))
}
