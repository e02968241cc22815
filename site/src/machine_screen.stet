// One machine: where it stands, and its trays and checks.
import icons { Icon }
import widgets/dialog
import widgets/tabs
import ../../src/access { Duty }
import ../../src/account
import ../../src/floor { Standing }
import ../../src/machines
import ./history_tables { ChecksTable, TraysTable }
import ./log_tray { LogTrayButton }
import ./record_check { CheckButton, CheckDialog }
import ./record_fix { FixButton }
import ./setup_dialogs { SetupDialog }
import ./shell { Shell }
import ./standing { ConditionBadge, HeldLink, LastGood, needs_sign_off, Unchecked, Warnings }
import ./tray_row { Legend, TrayRow }
import ./words

table History | label: Str {
  trays       | "All trays"
  checks      | "All checks"
}

view MachineScreen(id: Text, edit history: History = :trays) at "/machines/{id}" in Shell {
  live me = await Server.account.me()
  live machine = await Server.floor.one(id)
  live setup = @machine.setup
  live interval = words.trays(@setup.check_every)

  <title>{@setup.name}</title>
  <header>
    <hgroup>
      <h1>"{@setup.name} " <ConditionBadge condition={@machine.condition}/></h1>
      <p>"{@setup.part} · {@setup.tray_size.with_commas()} a tray · checked every {@interval}"</p>
    </hgroup>
    <MachineButtons machine={@machine} duties={@me.duties}/>
  </header>
  <Overview machine={@machine}/>
  <tabs.Tabs
    id="history"
    aria-label="History"
    items={History.all}
    selected={@history}
    on.select={@history = value}
  >
    view label(tab) { {tab.label} }
  </tabs.Tabs>
  <tabs.Panel id="history">
    match @history {
      :trays => <TraysTable machine_id={id}/>
      :checks => <ChecksTable machine_id={id}/>
    }
  </tabs.Panel>
}

view Overview(machine: Standing) {
  <div class="card machine overview is-{machine.condition.name}">
    <Warnings machine={machine}/>
    if machine.unfixed.is_empty() { <Unchecked machine={machine}/> }
    if not machine.latest.is_empty() {
      <TrayRow machine_id={machine.id} tiles={machine.latest} last_good={machine.last_good?.tray}/>
      <Legend/>
    }
    <p class="facts"><LastGood pass={machine.last_good}/><HeldLink held={machine.held}/></p>
  </div>
}

view MachineButtons(machine: Standing, duties: [Duty]) {
  var is_checking = false
  var is_setting_up = false

  <div class="row">
    if duties.has(:manage_shop) { <RetireButton machine={machine}/> }
    if duties.has(:change_setup) {
      <button class="ghost" on.click={@is_setting_up = true}>
        <Icon name={icons.settings_2}/>"Setup"
      </button>
    }
    if duties.has(:record_checks) and not machine.latest.is_empty() {
      <CheckButton machine={machine} on.press={@is_checking = true}/>
    }
    if machine.unfixed.last() is some(stop) { <FixButton machine={machine} stop={stop}/> }
    if machine.condition is not :retired { <LogTrayButton machine={machine} class="primary"/> }
  </div>
  if @is_checking {
    <CheckDialog machine={machine} on.close={@is_checking = false}/>
  }
  if @is_setting_up {
    <SetupDialog machine_id={machine.id} setup={machine.setup} on.close={@is_setting_up = false}/>
  }
}

view RetireButton(machine: Standing) {
  fn retire() {
    name = machine.setup.name
    detail = if needs_sign_off(machine) {
      "It will take no more trays, and stays on the floor until its warnings are signed off."
    } else {
      "It will leave the floor and take no more trays. Its history stays."
    }

    if await dialog.confirm("Retire this machine?", detail: detail, accept: "Retire {name}") {
      await Server.machines.set_retired(machine.id, true)
    }
  }

  if machine.condition is :retired {
    <button on.click={await Server.machines.set_retired(machine.id, false)}>"Bring back"</button>
  } else {
    <button class="ghost" on.click={await retire()}><Icon name={icons.archive}/>"Retire"</button>
  }
}
