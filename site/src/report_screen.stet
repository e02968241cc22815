// One failure: the trays that it held or listed, and what sorting found in each. Read downward, the
// rejects show where the fault began.
import icons { Icon }
import ../../src/account
import ../../src/already_held { AlreadyHeld }
import ../../src/reports { Line, Report, Tally }
import ./book_in { BookInButton }
import ./count_card { CountsGauge }
import ./shell { Shell }
import ./sign_off { SignOffDialog }
import ./standing { FailureRecord, is_open }
import ./tray_row { StageBadge }
import ./words { signed }

view ReportScreen(id: Text, number: Int) at "/machines/{id}/failures/{number}" in Shell {
  live me = await Server.account.me()
  live report = await Server.reports.of_failure(id, number)
  live lines = (@report.trays + @report.listed).sorted_by(line => line.number)
  live out = @report.listed.filter_map(line => line.arrival)
  var ticked = Set<Int>()
  var is_signing = false

  <title>"Failure on {@report.machine}"</title>
  <header>
    <hgroup>
      <h1>"Failure on " <a href="/machines/{id}">{@report.machine}</a></h1>
      <p>{signed(@report.failure.made)}</p>
    </hgroup>
    <button class="ghost" on.click={Window.print()}><Icon name={icons.printer}/>"Print"</button>
    if is_open(@report.failure) and @me.duties.has(:sign_off_lists) {
      <button on.click={@is_signing = true}><Icon name={icons.signature}/>"Sign off list"</button>
    }
    if @lines.any(tray => tray.stage is :held) or @report.already_held.to_sort > 0 {
      <a class="button primary" href="/sorting">"Go to sorting"</a>
    }
  </header>
  <FailureRecord failure={@report.failure}/>
  if not @report.already_held.trays.is_empty() {
    <AlreadyHeldNote machine_id={id} held={@report.already_held}/>
  }
  <HeldTotals trays={@report.trays.filter(tray => tray.stage is not :struck_out)}/>
  if not @report.listed.is_empty() { <ListedTotals tally={@report.tally}/> }
  if not @out.is_empty() {
    <div class="row booking">
      <label>
        <input
          type="checkbox"
          checked={@out.all(it => @ticked.has(it.number))}
          on.change={@ticked = if checked { Set.of(@out.map(it => it.number)) } else { Set() }}
        />
        "Tick all that are out"
      </label>
      <BookInButton
        machine_id={id}
        machine={@report.machine}
        arrivals={@out.filter(it => @ticked.has(it.number))}
        on.book={@ticked = Set()}
      />
    </div>
  }
  <ul class="list report">
    <LastGoodRow machine_id={id} report={@report}/>
    for tray in @lines {
      <ReportRow
        machine_id={id}
        tray={tray}
        was_measured={tray.number == @report.failure.tray}
        is_ticked={@ticked.has(tray.number)}
        on.tick={
          if value { _ = @ticked.add(tray.number) } else { _ = @ticked.swap_remove(tray.number) }
        }
      />
    }
    <li>
      if @report.fix is some(fix) {
        <div><strong>"Fixed: {fix.note}"</strong><small>{signed(fix.made)}</small></div>
      } else {
        <div>
          <strong>"Not fixed yet"</strong><small>"Any tray that's logged now is held too."</small>
        </div>
      }
    </li>
  </ul>
  if @is_signing {
    <SignOffDialog machine_id={id} failure={@report.failure} on.close={@is_signing = false}/>
  }
}

view AlreadyHeldNote(machine_id: Str, held: AlreadyHeld) {
  <div class="alert already-held" class.warning={held.to_sort > 0}>
    <div>
      <p>
        <strong>
          "Already held: {words.numbered(held.trays)}, with {words.parts(held.to_sort)} still to sort."
        </strong>
      </p>
      <p>"Those parts aren't in the totals below. They're counted on:"</p>
      for failure in held.counted_on key failure.number {
        <p>
          <a href="/machines/{machine_id}/failures/{failure.number}">
            "Tray {failure.tray} failed: {failure.note}"
          </a>
        </p>
      }
    </div>
  </div>
}

view HeldTotals(trays: [Line]) {
  live sorted = trays.filter_map(tray => tray.counts)
  live good = @sorted.sum(counts => Int(counts.good))
  live rejected = @sorted.sum(counts => Int(counts.rejected))
  live unsorted = trays.filter(tray => tray.counts is none)

  <section aria-label="Held parts">
    <h2>"Held parts"</h2>
    <dl class="stats">
      <div>
        <dt>"Held"</dt>
        <dd>{words.parts(trays.sum(tray => tray.parts))}</dd>
        <dd>"in {words.numbered(trays.map(tray => tray.number))}"</dd>
      </div>
      <div>
        <dt>"Still to sort"</dt>
        <dd>{words.parts(@unsorted.sum(tray => tray.parts))}</dd>
        <dd>"in {words.trays(@unsorted.size)}"</dd>
      </div>
      <div>
        <dt>"Good"</dt><dd>{@good.with_commas()}</dd><dd>{share(@good, @good + @rejected)}</dd>
      </div>
      <div>
        <dt>"Rejected"</dt>
        <dd>{@rejected.with_commas()}</dd>
        <dd>{share(@rejected, @good + @rejected)}</dd>
      </div>
    </dl>
  </section>
}

view ListedTotals(tally: Tally) {
  <section class="listed" aria-label="Listed parts">
    <h2>"Listed parts"</h2>
    <dl class="stats">
      <Figure label="In all" count={tally.listed}/>
      <Figure label="Extra" count={tally.extra}/>
      <Figure label="Out" count={tally.out}/>
      <Figure label="Missing" count={tally.missing}/>
      <Figure label="Still to sort" count={tally.to_sort}/>
      <Figure label="Good" count={tally.good}/>
      <Figure label="Rejected" count={tally.rejected}/>
    </dl>
  </section>
}

view Figure(label: Str, count: Int) {
  <div><dt>{label}</dt><dd>{count.with_commas()}</dd></div>
}

fn share(count: Int, sorted: Int) -> Text {
  if sorted == 0 { return "Nothing sorted yet" }
  "{(F64(count) * 100.0 / F64(sorted)).to_fixed(1)}% of those sorted"
}

view LastGoodRow(machine_id: Str, report: Report) {
  <li>
    if report.last_good is some(good) {
      <div>
        <a href="/machines/{machine_id}/trays/{good.tray}"><strong>"Tray {good.tray}"</strong></a>
        <small>{signed(good.made)}</small>
      </div>
      <p class="muted">{good.note}</p>
      <span class="badge stage is-passed last-good">"Last good"</span>
    } else {
      <p class="muted">"There was no good tray before this one."</p>
    }
  </li>
}

view ReportRow(machine_id: Str, tray: Line, was_measured: Bool, is_ticked: Bool, on.tick: Bool) {
  <li>
    <div>
      <a href="/machines/{machine_id}/trays/{tray.number}"><strong>"Tray {tray.number}"</strong></a>
      <small>
        if tray.stage is :struck_out { "Not counted" } else { {contents(tray)} }
        if was_measured { " · " <b class="danger">"failed the check"</b> }
      </small>
    </div>
    <div class="outcome">
      if tray.struck_out is some(reason) {
        <span>{reason.note}</span>
        <small>{signed(reason.made)}</small>
      } else if tray.left == 0 {
        <small>"It had no good parts, so there's nothing to fetch"</small>
      } else if tray.arrival is not none {
        <small>"Not booked in"</small>
        <label>
          <input type="checkbox" checked={is_ticked} on.change={on.tick(checked)}/>
          "Tray {tray.number} is back"
        </label>
      } else {
        <CountsGauge
          good={tray.counts?.good else 0}
          rejected={tray.counts?.rejected else 0}
          contents={tray.parts}
        />
        <small>
          if tray.counts is some(counts) { {words.counts(counts)} } else { "Not sorted yet" }
        </small>
      }
    </div>
    <StageBadge stage={tray.stage}/>
  </li>
}

fn contents(tray: Line) -> Text {
  left = tray.left else return words.parts(tray.parts)
  listed: Text = "{words.parts(left)} listed"
  if tray.parts < left {
    return "{listed}, {(left - tray.parts).with_commas()} missing"
  }

  if tray.parts > left { "{listed}, {(tray.parts - left).with_commas()} extra" } else { listed }
}
