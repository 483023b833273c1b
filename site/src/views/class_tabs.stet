// The row of classes, each with the most stars that one print of it has earned.
import widgets/tabs
import ../game
import ../rules/classes { Class }

pub view ClassTabs() {
  live others = Class.all.filter(class => class != game.class).map(class => Int(class))

  <div class="classes">
    <tabs.Tabs
      id="classes"
      aria-label="Classes"
      items={Class.all}
      selected={game.class}
      disabled={if game.is_under_way { @others } else { [] }}
      on.select={game.choose(value)}
    >
      view label(class) {
        stars = game.progress.value.best(class).clamp(0, 3)
        "{class.title} "
        <span class="tally" role="img" aria-label={stars.with_noun("star", "stars")}>
          "{"★".repeat(stars)}{"☆".repeat(3 - stars)}"
        </span>
      }
    </tabs.Tabs>
  </div>
}
