// Each stage has one color, wherever it's shown.
import ../../share/terms { Stage }
import ../../src/progress { StageCount }

pub view StageLabel(stage: Stage) {
  <span class="stage-label {stage.name}">{stage.label}</span>
}

// Draws a door for each household, with the closed ones first.
pub view Street(stages: List<StageCount>) {
  live present = stages.filter(item => item.count > 0).sorted_by(item => if item.stage.is_open() {
    (1, -Int(item.stage))
  } else {
    (0, Int(item.stage))
  })

  live description = @present.map(item => "{item.stage.label}: {item.count}").join(", ")

  <div class="street" role="img" aria-label={@description}>
    for item in @present {
      for door in 0..item.count key door { <span class="door {item.stage.name}"></span> }
    }
  </div>
}
