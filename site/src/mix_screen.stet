// How the team's effort has been shared out, and which kind is owed some.
import locale
import ../../share/explain
import ../../share/ledger { Ledger }
import ../../share/words
import ../../src/account
import ../../src/mix { Report }
import ../../src/periods
import ./accounts_table { AllTimeAccounts, ClosedAccounts, OpenAccounts }
import ./close_form { ClosePeriod }
import ./history_charts { BalanceLines, WeeklyColumns }
import ./mix_bars { MixBars }
import ./open_period { open_since }
import ./owed_bars { OwedBars }
import ./period_picker { PeriodPicker }
import ./shares_form { ChangeShares }

const about_period_mix = "Each kind's part of the period's points."

const about_period_accounts = "A kind is due its share of each task that's taken in the period. "
  + "Adjustments are its refunds and corrections for earlier periods' tasks."

view MixScreen() at "/mix" in PeriodPicker {
  live report = await Server.mix.report()
  live me = await Server.account.me()
  live accounts = @report.rota.ledger

  <title>"Mix · Fair Turn"</title>
  <header>
    <hgroup>
      <h1>{explain.who_is_owed(@accounts)}</h1>
      <p>{open_since(@report.began_at)}</p>
      <p>"The team has taken {words.points(@accounts.total_points())} of work in it so far."</p>
    </hgroup>
    if @me.may.has(:set_shares) { <ChangeShares current={@report.rota}/> }
    if @me.may.has(:close_period) { <ClosePeriod figures={@report.open}/> }
  </header>
  <Charts report={@report} mix={@accounts} about_mix={about_period_mix}/>
  <Panel title="The accounts, in points" about={about_period_accounts}>
    <OpenAccounts figures={@report.open} shares={@report.rota.shares}/>
  </Panel>
}

view AllTimeScreen() at "/mix/all" in PeriodPicker {
  live report = await Server.mix.report()
  live totals = @report.all_time

  <title>"All time · Mix · Fair Turn"</title>
  <hgroup>
    <h1>"All time"</h1>
    <p>"The team has taken {words.points(@totals.ledger.total_points())} of work so far."</p>
  </hgroup>
  <Charts
    report={@report}
    mix={@totals.ledger}
    about_mix="Each kind's part of all the points taken."
  />
  <Panel
    title="The accounts, in points"
    about="A kind is due its share of every task that's taken, and a close may write off some of its balance."
  >
    <AllTimeAccounts totals={@totals} shares={@report.rota.shares}/>
  </Panel>
}

view ClosedPeriodScreen(number: Int) at "/mix/periods/{number}" in PeriodPicker {
  live period = await Server.periods.show(number)
  live heading = @period.heading
  live accounts = @period.figures.ledger

  <title>"{@heading.name} · Mix · Fair Turn"</title>
  <hgroup>
    <h1>{@heading.name}</h1>
    <p>
      "It began on {locale.date_time(@heading.began_at)}, and {@period.closer} closed it on "
      "{locale.date_time(@heading.closed_at)}."
    </p>
    <p>"The team took {words.points(@accounts.total_points())} of work in it."</p>
  </hgroup>
  <div class="charts">
    <Panel title="Agreed and actual" about={about_period_mix}>
      <MixBars accounts={@accounts} shares={@period.shares} is_closed={true}/>
    </Panel>
    <Panel
      title="Who was owed effort"
      about="The balances at its close, before any was written off."
    >
      <OwedBars accounts={@accounts}/>
    </Panel>
  </div>
  <Panel title="The accounts, in points" about={about_period_accounts}>
    <ClosedAccounts period={@period}/>
  </Panel>
}

// `mix` has the tasks that the first chart counts. The others are the same for any choice of those.
view Charts(report: Report, mix: Ledger, about_mix: Str) {
  <div class="charts">
    <Panel title="Agreed and actual" about={about_mix}>
      <MixBars accounts={mix} shares={report.rota.shares}/>
    </Panel>
    <Panel
      title="Who is owed effort"
      about="The kind that's furthest to the right is asked for a task first."
    >
      <OwedBars accounts={report.rota.ledger}/>
    </Panel>
    <Panel
      title="Turn by turn"
      about="Each kind's balance in points. A line drops when its kind gets a turn, and an upright line marks each close."
    >
      <BalanceLines steps={report.steps} balances={report.balances}/>
    </Panel>
    <Panel title="Week by week" about="The points that were taken in each week.">
      <WeeklyColumns weeks={report.weeks}/>
    </Panel>
  </div>
}

view Panel(title: Str, about: Str, children: view()) {
  <section class="card stack" aria-label={title}>
    <hgroup><h2>{title}</h2><p>{about}</p></hgroup>
    children()
  </section>
}
