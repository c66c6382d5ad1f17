// Correcting or handing back a task of a closed period. Each list has an amount for legal, service
// and upkeep, and a balance is in hundredths of a point.
import tasks
import test_tabs { BrowserTab, css, role }
import server/scenarios { becomes_true, kill, start, wait }
import ../share/words
import ../share/work { Kind, Points }
import ./board
import ./corrections
import ./helpers {
  add_tasks, balances, card, chart_lines, closing, column, correct, fill_in_correction, invited,
  is_closed_by, lines_since, mark_log, seen, share_out, signed_in, take_large_task, take_tasks,
  take_two_tasks, take_urgent_task,
}
import ./main { play }
import ./mix
import ./periods
import ./turns

with scenarios

// ## What it does to the accounts

test "a closed period's task is refunded whole, under the shares at which it was taken" {
  play(() => {
    (dee, owner) = (invited("dee"), signed_in("owner"))
    take_urgent_task(dee, owner)
    (before, cards) = (dee.send(Server.board.show()), [1, 2, 3].map(it => card(dee, it).summary))
    expect balances(dee) == [-1470, 840, 630] and before.rota.next()?.number == 2
    owner.send(closing(owner, "Q1", [0, 0, 630]))
    expect balances(dee) == [-630, 0, 630]
    expect dee.send(Server.board.show()).rota.next()?.number == 3
    expect [1, 2, 3].map(it => card(dee, it).summary) == cards

    share_out(owner, 50, 25, 25)
    owner.send(Server.turns.hand_back(seen(owner, 1), was_warned: true))
    refunded = dee.send(Server.mix.report()).open
    expect balances(dee) == [840, -840, 0] and refunded.ledger.total_points() == 0
    expect take_tasks(dee, 1) == [1]
    expect balances(dee) == [-210, -315, 525]
    dee.send(Server.turns.hand_back(seen(dee, 1)))
    expect dee.send(Server.mix.report()).open == refunded
  })
}

test "a closed period's task is corrected in the open period, and then refunded whole"
    with test_tabs {
  play(() => {
    (dee, owner) = (invited("dee"), signed_in("owner"))
    take_urgent_task(dee, owner)
    owner.send(closing(owner, "Q1", [0, 0, 630]))
    share_out(owner, 50, 25, 25)
    as_closed = dee.send(Server.periods.show(1))

    // That's 8 points fewer, at 30/40/30.
    correct(owner, 1, 13)
    tab = dee.open_tab("/mix")
    expect tab.texts(css("tbody :is(th, td)")) == [
      "Legal", "50%", "-6.3", "0", "0", "0", "+5.6", "0.7 points ahead",
      "Service", "25%", "0", "0", "0", "0", "-3.2", "3.2 points ahead",
      "Upkeep", "25%", "+6.3", "0", "0", "0", "-2.4", "Owed 3.9 points",
    ]
    expect chart_lines(tab) == [
      "0,0 100,1470 200,630 300,70",
      "0,0 100,-840 200,0 300,320",
      "0,0 100,-630 200,-630 300,-390",
    ]
    expect tab.is_visible("1 turn ago") and tab.texts(css(".weeks .total")) == ["13"]
    tab.click("All time")
    expect tab.texts(css("tbody :is(th, td)")) == [
      "Legal", "50%", "3.9", "13", "13", "-8.4", "0.7 points ahead",
      "Service", "25%", "5.2", "0", "0", "+8.4", "3.2 points ahead",
      "Upkeep", "25%", "3.9", "0", "0", "0", "Owed 3.9 points",
    ]

    correct(owner, 1, 21)
    expect balances(dee) == [-630, 0, 630]
    correct(owner, 1, 2)
    owner.send(Server.turns.hand_back(seen(owner, 1), was_warned: true))
    expect balances(dee) == [840, -840, 0] and dee.send(Server.periods.show(1)) == as_closed
  })
}

// ## Who may make one

test "an owner hands back a task from two periods ago, which its developer can't" {
  play(() => {
    (dee, owner) = (invited("dee"), signed_in("owner"))
    take_two_tasks(dee)
    dee.send(Server.turns.finish(seen(dee, 2)))
    for name in ["Q1", "Q2"] { owner.send(closing(owner, name, [0, 0, 0])) }
    expect dee.send(Server.turns.hand_back(seen(dee, 1))) fails e and e.kind is :forbidden
    dee.send(Server.turns.reopen(seen(dee, 2)))
    expect dee.send(Server.turns.hand_back(seen(dee, 2))) fails e and e.kind is :forbidden
    owner.send(Server.turns.hand_back(seen(owner, 2), was_warned: true))
    kill()
    start([])
    expect balances(dee) == [-150, -200, 350]
  })
}

const closed_refusal = "This task's period has closed, so only the product owner can hand it back."

test "a developer can finish and reopen a closed period's task, but can't hand it back"
    with test_tabs {
  play(() => {
    (dee, owner) = (invited("dee"), signed_in("owner"))
    take_large_task(dee)
    (before_close, carried) = (seen(dee, 1), each(0, 630))
    owner.send(closing(owner, "Q1", [carried, 0, carried]))
    log = mark_log(dee)
    for shown in [before_close, seen(dee, 1)] {
      expect dee.send(Server.turns.hand_back(shown)) fails e and e.message == closed_refusal
    }

    tab = dee.open_tab("/")
    expect tab.texts(css(".in-progress button")) == ["Finish"] and lines_since(log) == 0
    dee.send(Server.turns.finish(before_close))
    dee.send(Server.turns.reopen(seen(dee, 1)))
    expect balances(dee) == [carried, -2 * carried, carried]
  })
}

test "a developer who is asking to hand a task back as its period closes is told why they can't"
    with test_tabs {
  play(() => {
    (dee, owner) = (invited("dee"), signed_in("owner"))
    take_large_task(dee)
    log = mark_log(dee)
    tab = dee.open_tab("/")
    tab.click("More for Search")
    tab.click("Hand back")
    owner.send(closing(owner, "Q1", [0, 0, 0]))
    wait(each(0s, 15s))
    tab.click("Hand it back")
    expect tab.screen().contains(closed_refusal)
    expect balances(dee) == [0, 0, 0] and lines_since(log) == 1  // That's the close.
  })
}

test "a developer's hand-back as the period closes never becomes an adjustment" {
  play(() => {
    (dee, owner) = (invited("dee"), signed_in("owner"))
    take_large_task(dee)
    (close_call, hand_back) =
      (closing(owner, "Q1", [0, 0, 0]), Server.turns.hand_back(seen(dee, 1)))
    done = simulate(only: [], () => tasks.map_index(2, i => {
      if i == 0 {
        is_closed_by(owner, close_call)
      } else {
        dee.post_call(hand_back).status() == 200
      }
    }))

    expect done[0] != done[1] and balances(dee) == [0, 0, 0]
  })
}

// ## The warning

fn warning(tab: BrowserTab) -> List<Text> { tab.texts(css("dialog .alert.warning")) }

fn naming(period: Str) -> List<Text> {
  ["It was taken in “{period}”, which has closed. What was written off stays written off."]
}

fn balances_now(tab: BrowserTab) -> List<Text> { tab.texts(css("dialog tbody tr > :nth-child(2)")) }

// The balances that the dialog says would result.
fn preview(tab: BrowserTab) -> List<Text> { tab.texts(css("dialog tbody tr > :last-child")) }

fn ask_to(tab: BrowserTab, move: Str) {
  wait(2s)
  tab.click("More for Search")
  tab.click(move)
}

test "before a hand-back, an owner is told of the close and the balances that would result"
    with test_tabs {
  play(() => {
    (dee, owner) = (invited("dee"), signed_in("owner"))
    take_large_task(dee)
    owner.send(closing(owner, "Q1", [0, 0, 0]))
    log = mark_log(dee)
    tab = owner.open_tab("/")
    for answer in ["Cancel", "Hand it back"] {
      ask_to(tab, "Hand back")
      expect warning(tab) == naming("Q1") and preview(tab) == ["-6.3", "+12.6", "-6.3"]
      expect balances(dee) == [0, 0, 0] and lines_since(log) == 0
      tab.click(answer)
    }

    expect balances(dee) == [-630, 1260, -630]
    expect take_tasks(dee, 1) == [1]
    expect balances(dee) == [0, 0, 0]
    theirs = dee.open_tab("/")
    ask_to(theirs, "Hand back")
    expect not theirs.has_text(css("dialog"), "Q1") and preview(theirs).is_empty()
    theirs.click("Hand it back")
    expect balances(dee) == [-630, 1260, -630]
  })
}

test "a task that's corrected in one later period and handed back in the next adjusts both"
    with test_tabs {
  play(() => {
    (dee, owner) = (invited("dee"), signed_in("owner"))
    add_tasks(dee, [("Search", :service, 8)])
    expect take_tasks(dee, 1) == [1]
    owner.send(closing(owner, "Q1", [0, 0, 0]))
    correct(owner, 1, 13)
    owner.send(closing(owner, "Q2", [100, 0, 0]))
    tab = owner.open_tab("/mix")
    expect column(tab, "Brought forward") == ["+1", "-1", "0"]
    expect column(tab, "Adjustments") == ["0", "0", "0"]

    tab.click("Board")
    ask_to(tab, "Hand back")
    expect tab.texts(css("dialog thead th")) == ["Kind", "Balance now", "Afterward"]
    expect warning(tab) == naming("Q1") and balances_now(tab) == ["+1", "-1", "0"]
    expect preview(tab) == ["-2.9", "+6.8", "-3.9"]
    tab.click("Hand it back")

    tab.click("Mix")
    expect column(tab, "Adjustments") == ["-3.9", "+7.8", "-3.9"]
    tab.visit("/mix/periods/2")
    expect column(tab, "Taken") == ["0", "0", "0"]
    expect column(tab, "Adjustments") == ["+1.5", "-3", "+1.5"]
    expect column(tab, "Written off") == ["+0.5", "-2", "+1.5"]
  })
}

test "the question for a hand-back follows the balances, and closes if the task is finished"
    with test_tabs {
  play(() => {
    (dee, owner) = (invited("dee"), signed_in("owner"))
    take_large_task(dee)
    owner.send(closing(owner, "Q1", [0, 0, 0]))
    tab = owner.open_tab("/")
    ask_to(tab, "Hand back")
    if each(true, false) {
      add_tasks(dee, [("Rates", :legal, 2)])
      expect take_tasks(dee, 1) == [2]
      expect becomes_true(15s, () => balances_now(tab) == ["-1.4", "+0.8", "+0.6"])
      expect preview(tab) == ["-7.7", "+13.4", "-5.7"]
      tab.click("Hand it back")
      expect balances(dee) == [-770, 1340, -570]
    } else {
      dee.send(Server.turns.finish(seen(dee, 1)))
      expect becomes_true(15s, () => tab.count(css("dialog")) == 0)
      expect balances(dee) == [0, 0, 0]
    }
  })
}

test "a dialog that's canceled leaves nothing for the next" with test_tabs {
  play(() => {
    (dee, owner) = (invited("dee"), signed_in("owner"))
    take_large_task(dee)
    owner.send(closing(owner, "Q1", [0, 0, 0]))
    tab = owner.open_tab("/")
    ask_to(tab, "Correct size")
    fill_in_correction(tab, 3, "Less")
    expect preview(tab) == ["-5.4", "+10.8", "-5.4"]
    tab.click("Cancel")

    ask_to(tab, "Hand back")
    expect tab.texts(css("dialog h2")) == ["Hand back “Search”?"]
    expect preview(tab) == ["-6.3", "+12.6", "-6.3"]
    tab.click("Cancel")

    ask_to(tab, "Correct size")
    expect work.sizes.all(size => not tab.is_checked(role(:radio, "{size}")))
    expect tab.value("Why is it changing?") == "" and preview(tab) == ["?", "?", "?"]
    expect balances(dee) == [0, 0, 0]
  })
}

test "the form for a closed period's task keeps the balances that would result current"
    with test_tabs {
  play(() => {
    (dee, owner) = (invited("dee"), signed_in("owner"))
    add_tasks(dee, [("Search", :service, 3), ("Patch", :upkeep, 5)])
    expect take_tasks(dee, 2) == [1, 2]
    tab = owner.open_tab("/")
    ask_to(tab, "Correct size")
    fill_in_correction(tab, 21, "More")
    expect warning(tab).is_empty() and preview(tab).is_empty()
    tab.click("Correct it")

    owner.send(closing(owner, "Q1", [0, 0, 0]))
    share_out(owner, 50, 25, 25)
    tab.reload()
    ask_to(tab, "Correct size")
    expect warning(tab) == naming("Q1") and preview(tab) == ["?", "?", "?"]
    fill_in_correction(tab, 3, "Less")
    expect preview(tab) == ["-5.4", "+10.8", "-5.4"]

    add_tasks(dee, [("Rates", :legal, 2)])
    expect take_tasks(dee, 1) == [3]
    expect becomes_true(15s, () => preview(tab) == ["-6.4", "+11.3", "-4.9"])
    fill_in_correction(tab, 13, "Less")
    expect preview(tab) == ["-3.4", "+5.3", "-1.9"]
    tab.click("Correct it")
    expect balances(dee) == [-340, 530, -190]
    expect dee.send(Server.periods.show(1)).figures.ledger.service.spent_points == 21
  })
}

test "an owner who confirms as the period closes is stopped, and then warned" with test_tabs {
  play(() => {
    (dee, owner) = (invited("dee"), signed_in("owner"))
    take_large_task(dee)
    tab = invited("bea", :owner).open_tab("/")
    log = mark_log(dee)
    (move, accept) = each(("Hand back", "Hand it back"), ("Correct size", "Correct it"))
    ask_to(tab, move)
    if move == "Correct size" { fill_in_correction(tab, 1, "Less") }
    tab.set_network(:late_request(2s))
    tab.click(accept)
    owner.send(closing(owner, "Q1", [0, 0, 0]))
    wait(5s)
    tab.set_network(:ok)
    expect balances(dee) == [0, 0, 0] and lines_since(log) == 1  // That's the close.
    expect tab.has_text(css("dialog .form-error"), "This task's period has just closed")

    expect becomes_true(15s, () => warning(tab) == naming("Q1"))
    tab.click(accept)
    expect balances(dee)
      == (if move == "Hand back" { [-630, 1260, -630] } else { [-600, 1200, -600] })
  })
}

test "an owner who hasn't been warned hears of the close before any fault in the size" {
  play(() => {
    owner = signed_in("owner")
    take_large_task(owner)
    owner.send(closing(owner, "Q1", [0, 0, 0]))
    expect owner.send(Server.corrections.correct_size(seen(owner, 1), 21, "The same")) fails e
      and e.message.starts_with("This task's period has just closed")
  })
}

// ## Any history

type LegalShare = Int where 0 <= it <= 80
type Thirds = Int where 0 <= it <= 3
type TaskNumber = Int where 1 <= it <= 4

// A task is taken under new shares, and then a close may carry some thirds of each debt.
data Round { legal: LegalShare, kind: Kind, points: Points, carries: Thirds? }

test "an owner is told of the close just when there was one, and of the balances that then result" (
  rounds: [Round; 4],
  number: TaskNumber,
  new_size: Points,
) with test_tabs {
  set_time_limit(120s)
  play(() => {
    owner = signed_in("owner")
    for at, round in rounds {
      share_out(owner, round.legal, 80 - round.legal, 20)
      add_tasks(owner, [("Search", round.kind, round.points)])
      _ = take_tasks(owner, 1)
      thirds = round.carries else continue
      [legal, service, upkeep] = balances(owner).map(it => max(it, 0) * thirds / 3) else never
      owner.send(closing(owner, "Q{at}", [legal, service, upkeep]))
    }

    closed_at = rounds[number - 1..].find_where(round => round.carries is not none)
    tab = owner.open_tab("/tasks/{number}")
    for (move, accept) in [("Correct size", "Correct it"), ("Hand back", "Hand it back")] {
      if move == "Correct size" and new_size == rounds[number - 1].points { continue }
      tab.click("{move} Search")
      if move == "Correct size" { fill_in_correction(tab, new_size, "A wrong guess") }
      (told, promised, log) = (warning(tab), preview(tab), mark_log(owner))
      tab.click(accept)
      expect lines_since(log) == 1
      if closed_at is some(later) {
        expect told == naming("Q{number - 1 + later}")
        expect promised == balances(owner).map(words.signed)
      } else {
        expect told.is_empty() and promised.is_empty()
      }

      wait(2s)
    }
  })
}
