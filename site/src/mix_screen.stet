// How the team's effort has been shared out, and which kind is owed some.
import ../../share/explain
import ../../share/words
import ../../src/account
import ../../src/mix
import ./accounts_table { OpenAccounts }
import ./history_charts { BalanceLines, WeeklyColumns }
import ./layout { Shell }
import ./mix_bars { MixBars, open_since }
import ./owed_bars { OwedBars }
import ./shares_form { ChangeShares }

view MixScreen() at "/mix" in Shell {
  live report = await Server.mix.report()
  live me = await Server.account.me()
  live accounts = @report.rota.ledger

  <title>"Mix · Fair Turn"</title>
  <header>
    <hgroup>
      <h1>{explain.who_is_owed(@accounts)}</h1>
      <p>{open_since(@report.began_at)}</p>
      <p>"The team has taken {words.points(@accounts.total_points())} of work in it so far."</p>
    </hgroup>
    if @me.may.has(:set_shares) { <ChangeShares current={@report.rota}/> }
  </header>
  <div class="charts">
    <Panel title="Agreed and actual" about="Each kind's part of the period's points.">
      <MixBars accounts={@accounts} shares={@report.rota.shares}/>
    </Panel>
    <Panel
      title="Who is owed effort"
      about="The kind that's furthest to the right is asked for a task first."
    >
      <OwedBars accounts={@accounts}/>
    </Panel>
    <Panel
      title="Turn by turn"
      about="Each kind's balance in points. A line drops when its kind gets a turn."
    >
      <BalanceLines balances={@report.balances}/>
    </Panel>
    <Panel title="Week by week" about="The points that were taken in each week.">
      <WeeklyColumns weeks={@report.weeks}/>
    </Panel>
  </div>
  <Panel
    title="The accounts, in points"
    about="A kind is due its share of each task that's taken in the period. Refunds are for earlier periods' tasks that have been handed back."
  >
    <OpenAccounts figures={@report.open} shares={@report.rota.shares}/>
  </Panel>
}

view Panel(title: Str, about: Str, children: view()) {
  <section class="card stack" aria-label={title}>
    <hgroup><h2>{title}</h2><p>{about}</p></hgroup>
    children()
  </section>
}
