// The trays that this person is sorting, and then each failure's other held trays.
import icons { Icon }
import widgets/relative_time { RelativeTime }
import ../../src/account
import ../../src/jobs { Hold, Job }
import ../../src/sorting
import ./count_card { CountCard }
import ./hand_back { HandBackButton }
import ./shell { Shell }
import ./words

view SortingScreen() at "/sorting" in Shell {
  live me = await Server.account.me()
  live holds = await Server.jobs.open()

  <title>"Sorting"</title>
  <hgroup>
    <h1>"Sorting"</h1>
    <p>"Claim a tray, check every part by hand, and enter what you counted."</p>
  </hgroup>
  if @holds.is_empty() {
    <div class="empty">
      <Icon name={icons.circle_check}/>
      <h2>"Nothing to sort"</h2>
      <p>"When a check fails, the trays made since the last good one are listed here."</p>
    </div>
  } else {
    <div class="bench">
      <MyTrays holds={@holds}/>
      <div>
        for hold in @holds key (hold.machine_id, hold.failure.number) {
          <HoldCard hold={hold} may_oversee={@me.duties.has(:oversee_trays)}/>
        }
      </div>
    </div>
  }
}

view MyTrays(holds: [Hold]) {
  <div>
    if not holds.any(hold => hold.jobs.any(job => job.is_mine)) {
      <div class="empty card wide-only">
        <Icon name={icons.search}/>
        <p>"Claim a tray, and its counts go here."</p>
      </div>
    }
    for hold in holds key (hold.machine_id, hold.failure.number) {
      for job in hold.jobs if job.is_mine { <CountCard hold={hold} job={job}/> }
    }
  </div>
}

view HoldCard(hold: Hold, may_oversee: Bool) {
  live failure = hold.failure

  <article class="card hold">
    <hgroup>
      <h2>
        <a href="/machines/{hold.machine_id}/failures/{@failure.number}">
          "{hold.machine}: {@failure.note}"
        </a>
      </h2>
      <p>
        "Found in tray {@failure.tray} by {@failure.made.by}, "
        <RelativeTime at={@failure.made.at} is_past={true}/>
        " · {words.parts(hold.jobs.sum(job => job.parts))} still held"
      </p>
    </hgroup>
    <ul class="list">
      for job in hold.jobs {
        <JobRow hold={hold} job={job} may_oversee={may_oversee}/>
      }
    </ul>
  </article>
}

view JobRow(hold: Hold, job: Job, may_oversee: Bool) {
  <li tabindex="-1">
    <div>
      <a href="/machines/{hold.machine_id}/trays/{job.number}">
        <strong>"Tray {job.number}"</strong>
      </a>
      <small>{words.job(job)}</small>
      if job.claim is some(claim) and not job.is_mine {
        <small>
          "{claim.sorter.by} claimed it "
          <RelativeTime at={claim.sorter.at} is_past={true}/>
        </small>
      }
    </div>
    if job.is_mine {
      <span class="badge primary">"Yours"</span>
    } else if job.claim is some(claim) {
      if may_oversee { <HandBackButton machine={hold.machine} claim={claim}/> }
    } else {
      <button
        aria-label="Claim tray {job.number} of {hold.machine}"
        on.click={
          await Server.sorting.claim_tray(hold.machine_id, job.number)
          Window.focus("good-{hold.machine_id}-{job.number}")
        }
      >
        "Claim"
      </button>
    }
  </li>
}
