// Each stage has one color, wherever it's shown.
import ../../share/terms { Stage }

pub view StageLabel(stage: Stage) {
  <span class="stage-label {stage.name}">{stage.label}</span>
}
