// One machine.
import icons { Icon }
import widgets/dialog
import ../../src/account
import ../../src/floor { Standing }
import ../../src/machines
import ./log_tray { LogTrayButton }
import ./record_check { CheckButton, CheckDialog }
import ./setup_dialogs { SetupDialog }
import ./shell { Shell }

view MachineScreen(id: Text) at "/machines/{id}" in Shell {
  live me = await Server.account.me()
  live machine = await Server.floor.one(id)
  live setup = @machine.setup
  live interval = @setup.check_every.with_noun("tray", "trays")
  var is_checking = false
  var is_setting_up = false

  <title>{@setup.name}</title>
  <header>
    <hgroup>
      <h1>{@setup.name}</h1>
      <p>"{@setup.part} · {@setup.tray_size.with_commas()} a tray · checked every {@interval}"</p>
    </hgroup>
    if @me.duties.has(:manage_shop) { <RetireButton machine={@machine}/> }
    if @me.duties.has(:change_setup) {
      <button class="ghost" on.click={@is_setting_up = true}>
        <Icon name={icons.settings_2}/>
        "Setup"
      </button>
    }
    if @me.duties.has(:record_checks) and not @machine.latest.is_empty() {
      <CheckButton machine={@machine} on.press={@is_checking = true}/>
    }
    if @machine.condition is not :retired { <LogTrayButton machine={@machine} class="primary"/> }
  </header>
  if @is_checking {
    <CheckDialog machine={@machine} on.close={@is_checking = false}/>
  }
  if @is_setting_up {
    <SetupDialog machine_id={id} setup={@setup} on.close={@is_setting_up = false}/>
  }
}

view RetireButton(machine: Standing) {
  fn retire() {
    name = machine.setup.name
    detail = "It will leave the floor and take no more trays. Its history stays."
    if await dialog.confirm("Retire this machine?", detail: detail, accept: "Retire {name}") {
      await Server.machines.set_retired(machine.id, true)
    }
  }

  if machine.condition is :retired {
    <button on.click={await Server.machines.set_retired(machine.id, false)}>"Bring back"</button>
  } else {
    <button class="ghost" on.click={await retire()}><Icon name={icons.archive}/>"Retire"</button>
  }
}
