// A machine's trays, drawn in the order that they were filled.
import icons { Icon }
import ../../src/floor { Stage, Tile }
import ./words

pub view TrayRow(tiles: [Tile], last_good: Int? = none, ...ol) {
  <ol class="trays" ...>
    for tile in tiles {
      <li
        class="tray is-{tile.stage.name}"
        class.last-good={tile.number == last_good}
        aria-label="Tray {tile.number}: {words.stage(tile.stage)}"
      >
        <b>"{tile.number}"</b>
        <StageIcon stage={tile.stage}/>
      </li>
    }
  </ol>
}

// Each stage has a shape as well as a color, for those who can't tell red from green.
pub view StageIcon(stage: Stage) {
  match stage {
    :waiting => <Icon name={icons.hourglass}/>
    :passed => <Icon name={icons.check}/>
    :held => <Icon name={icons.hand}/>
    :claimed => <Icon name={icons.search}/>
    :sorted => <Icon name={icons.check_check}/>
    :struck_out => <Icon name={icons.x}/>
  }
}
