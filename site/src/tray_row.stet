// A machine's trays, drawn in the order that they were filled.
import icons { Icon }
import ../../src/floor { Tile }
import ../../src/stages { Stage }
import ./words

pub view TrayRow(machine_id: Str, tiles: [Tile], last_good: Int?) {
  <div class="trays" role="group" aria-label="Latest trays">
    for tile in tiles {
      <a
        href="/machines/{machine_id}/trays/{tile.number}"
        class="tray is-{tile.stage.name}"
        class.last-good={tile.number == last_good}
        aria-label="Tray {tile.number}: {words.stage(tile.stage)}"
        data-tip="{words.stage(tile.stage)} · {words.parts(tile.parts)}"
      >
        <b>"{tile.number}"</b>
        <StageIcon stage={tile.stage}/>
      </a>
    }
  </div>
}

pub view Legend() {
  <p class="legend">
    <span class="badge stage is-passed last-good"><StageIcon stage={:passed}/>"Last good"</span>
    for stage in Stage.all { <StageBadge stage={stage}/> }
  </p>
}

pub view StageBadge(stage: Stage) {
  <span class="badge stage is-{stage.name}"><StageIcon stage={stage}/>{words.stage(stage)}</span>
}

// Each stage has a shape as well as a color, for those who can't tell red from green.
view StageIcon(stage: Stage) {
  match stage {
    :waiting => <Icon name={icons.hourglass}/>
    :passed => <Icon name={icons.check}/>
    :held => <Icon name={icons.hand}/>
    :claimed => <Icon name={icons.search}/>
    :sorted => <Icon name={icons.check_check}/>
    :to_fetch => <Icon name={icons.undo_2}/>
    :signed_off => <Icon name={icons.signature}/>
    :struck_out => <Icon name={icons.x}/>
  }
}
