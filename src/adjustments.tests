// What an owner is told before they correct or hand back a task of a closed period. Each list has
// an amount for legal, service and upkeep, and a balance is in hundredths of a point.
import test_tabs { BrowserTab, css }
import server/scenarios { becomes_true, wait }
import ../share/words
import ../share/work { Kind, Points }
import ./helpers {
  add_tasks, balances, closing, fill_in_correction, invited, lines_since, mark_log, share_out,
  signed_in, take_large_task, take_tasks,
}
import ./main { play }
import ./periods

with scenarios, test_tabs

fn warning(tab: BrowserTab) -> List<Text> { tab.texts(css("dialog .alert.warning")) }

fn naming(period: Str) -> List<Text> {
  ["It was taken in “{period}”, which has closed. What was written off stays written off."]
}

// The balances that the dialog says would result.
fn preview(tab: BrowserTab) -> List<Text> { tab.texts(css("dialog tbody tr > :last-child")) }

fn ask_to(tab: BrowserTab, move: Str) {
  wait(2s)
  tab.click("More for Search")
  tab.click(move)
}

test "before a hand-back, an owner is told of the close and the balances that would result" {
  play(() => {
    (dee, owner) = (invited("dee"), signed_in("owner"))
    take_large_task(dee)
    owner.send(closing(owner, "Q1", [0, 0, 0]))
    log = mark_log(dee)
    tab = owner.open_tab("/")
    for answer in ["Cancel", "Hand it back"] {
      ask_to(tab, "Hand back")
      expect warning(tab) == naming("Q1") and preview(tab) == ["-6.3", "+12.6", "-6.3"]
      expect balances(dee) == [0, 0, 0] and lines_since(log) == 0
      tab.click(answer)
    }

    expect balances(dee) == [-630, 1260, -630]
    expect take_tasks(dee, 1) == [1]
    expect balances(dee) == [0, 0, 0]
    theirs = dee.open_tab("/")
    ask_to(theirs, "Hand back")
    expect not theirs.has_text(css("dialog"), "Q1") and preview(theirs).is_empty()
    theirs.click("Hand it back")
    expect balances(dee) == [-630, 1260, -630]
  })
}

test "the form for a closed period's task keeps the balances that would result current" {
  play(() => {
    (dee, owner) = (invited("dee"), signed_in("owner"))
    add_tasks(dee, [("Search", :service, 3), ("Patch", :upkeep, 5)])
    expect take_tasks(dee, 2) == [1, 2]
    tab = owner.open_tab("/")
    ask_to(tab, "Correct size")
    fill_in_correction(tab, 21, "More")
    expect warning(tab).is_empty() and preview(tab).is_empty()
    tab.click("Correct it")

    owner.send(closing(owner, "Q1", [0, 0, 0]))
    share_out(owner, 50, 25, 25)
    tab.reload()
    ask_to(tab, "Correct size")
    expect warning(tab) == naming("Q1") and preview(tab) == ["?", "?", "?"]
    fill_in_correction(tab, 3, "Less")
    expect preview(tab) == ["-5.4", "+10.8", "-5.4"]

    add_tasks(dee, [("Rates", :legal, 2)])
    expect take_tasks(dee, 1) == [3]
    expect becomes_true(15s, () => preview(tab) == ["-6.4", "+11.3", "-4.9"])
    fill_in_correction(tab, 13, "Less")
    expect preview(tab) == ["-3.4", "+5.3", "-1.9"]
    tab.click("Correct it")
    expect balances(dee) == [-340, 530, -190]
    expect dee.send(Server.periods.show(1)).figures.ledger.service.spent_points == 21
  })
}

test "an owner who confirms as the period closes is stopped, and then warned" {
  play(() => {
    (dee, owner) = (invited("dee"), signed_in("owner"))
    take_large_task(dee)
    tab = invited("bea", :owner).open_tab("/")
    log = mark_log(dee)
    (move, accept) = each(("Hand back", "Hand it back"), ("Correct size", "Correct it"))
    ask_to(tab, move)
    if move == "Correct size" { fill_in_correction(tab, 1, "Less") }
    tab.set_network(:late_request(2s))
    tab.click(accept)
    owner.send(closing(owner, "Q1", [0, 0, 0]))
    wait(5s)
    tab.set_network(:ok)
    expect balances(dee) == [0, 0, 0] and lines_since(log) == 1  // That's the close.
    expect tab.has_text(css("dialog .form-error"), "This task's period has just closed")

    expect becomes_true(15s, () => warning(tab) == naming("Q1"))
    tab.click(accept)
    expect balances(dee)
      == (if move == "Hand back" { [-630, 1260, -630] } else { [-600, 1200, -600] })
  })
}

// ## Any history

type LegalShare = Int where 0 <= it <= 80
type Thirds = Int where 0 <= it <= 3
type TaskNumber = Int where 1 <= it <= 4

// A task is taken under new shares, and then a close may carry some thirds of each debt.
data Round { legal: LegalShare, kind: Kind, points: Points, carries: Thirds? }

test "an owner is told of the close just when there was one, and of the balances that then result" (
  rounds: [Round; 4],
  number: TaskNumber,
  new_size: Points,
) {
  set_time_limit(120s)
  play(() => {
    owner = signed_in("owner")
    for at, round in rounds {
      share_out(owner, round.legal, 80 - round.legal, 20)
      add_tasks(owner, [("Search", round.kind, round.points)])
      _ = take_tasks(owner, 1)
      thirds = round.carries else continue
      [legal, service, upkeep] = balances(owner).map(it => max(it, 0) * thirds / 3) else never
      owner.send(closing(owner, "Q{at}", [legal, service, upkeep]))
    }

    closed_at = rounds[number - 1..].find_where(round => round.carries is not none)
    tab = owner.open_tab("/tasks/{number}")
    for (move, accept) in [("Correct size", "Correct it"), ("Hand back", "Hand it back")] {
      if move == "Correct size" and new_size == rounds[number - 1].points { continue }
      tab.click("{move} Search")
      if move == "Correct size" { fill_in_correction(tab, new_size, "A wrong guess") }
      (told, promised, log) = (warning(tab), preview(tab), mark_log(owner))
      tab.click(accept)
      expect lines_since(log) == 1
      if closed_at is some(later) {
        expect told == naming("Q{number - 1 + later}")
        expect promised == balances(owner).map(words.signed)
      } else {
        expect told.is_empty() and promised.is_empty()
      }

      wait(2s)
    }
  })
}
