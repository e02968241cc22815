// The frame around every screen that needs an account.
import avatar { Avatar }
import icons { Icon }
import router
import widgets/dialog
import widgets/toasts
import widgets/tooltips
import ../../src/account
import ../../src/floor
import ./layout { Layout }
import ./standing { is_due }

pub view Shell(children: view()) in Layout {
  live me = await Server.account.me()
  live machines = await Server.floor.machines()
  live section = Text(router.segments().first() else "")

  // Shows what the rest of the shop has done meanwhile.
  task live { await Server.follow_changes() }

  fn current(name: Str) -> Literal? {
    if @section == name { "page" } else { none }
  }

  <div class="shell">
    <header>
      <a class="brand" href="/"><Icon name={icons.undo_dot}/>"Last Good"</a>
      <nav>
        <a href="/" aria-current={current("") else current("machines")}>
          <Icon name={icons.factory}/>"Floor"
        </a>
        <a href="/checks" aria-current={current("checks")}>
          <Icon name={icons.ruler}/>"Checks"<Tally count={@machines.count(is_due)} class="warning"/>
        </a>
        <a href="/sorting" aria-current={current("sorting")}>
          <Icon name={icons.search}/>
          "Sorting"
          <Tally count={@machines.sum(machine => machine.held.size)} class="danger"/>
        </a>
        if @me.role is :supervisor {
          <a href="/people" aria-current={current("people")}><Icon name={icons.users}/>"People"</a>
        }
      </nav>
      <div class="row">
        <a class="button ghost" href="/account" aria-label="Your account">
          <Avatar name={@me.name}/>
          <span class="wide-only">{@me.name}</span>
        </a>
        <button class="ghost" on.click={Server.sign_out("/")}>"Sign out"</button>
      </div>
    </header>
    <main class="flow">children()</main>
  </div>
  <dialog.ConfirmDialog/>
  <toasts.ToastList/>
  <tooltips.Tooltips/>
}

view Tally(count: Int, ...span) {if count > 0 { <span class="badge" ...>"{count}"</span> }}
