// The whole team makes moves at random.
import calls { Edit }
import test_tabs { css }
import server/scenarios { wait }
import ./board
import ./helpers {
  add_five_tasks, add_tasks, card, fill_in_correction, invited, is_accepted, lines_since, mark_log,
  send_move, share_out, signed_in, take_tasks,
}
import ./main { play }
import ./mix
import ./activity

type Actor = ann | bo | vic | owner
type TaskNumber = Int where 1 <= it <= 5
type LegalShare = Int where 0 <= it <= 80
type Step = take_next(Actor) | make(Actor, Move, TaskNumber) | share(LegalShare)

test "a card offers just what the server allows, and the accounts follow the tasks" (
  steps: [Step; 40],
) with scenarios {
  set_time_limit(120s)
  play(() => {
    team = [invited("ann"), invited("bo"), invited("vic", :observer), signed_in("owner")]
    [ann, _, _, owner] = team
    add_five_tasks(ann)
    for step in steps {
      match step {
        :share(legal) => share_out(owner, legal, 80 - legal, 20)
        :take_next(actor) => {
          promised = if actor is :vic { none } else { ann.send(Server.board.show()).rota.next() }
          got = take_tasks(team[Int(actor)], 1).first() catch e {
            expect e.kind is :forbidden | :invalid
            none
          }

          expect got == promised?.number
        }
        :make(actor, move, number) => {
          shown = card(team[Int(actor)], number)
          expect is_accepted(team[Int(actor)], move, shown.summary) == shown.moves.has(move)
        }
      }
    }

    taken = [1, 2, 3, 4, 5].map(number => card(ann, number)).filter(it => it.taken is not none)
    report = ann.send(Server.mix.report())
    expect report.rota.ledger.total_points() == taken.sum(it => it.summary.details.points)
    expect report.balances.last() == report.rota.ledger
  })
}

// Most moves can be undone, so a task often comes back to how an old screen shows it.
test "no decision from an old screen is accepted, whatever has happened to the task since" (
  picks: [u8; 8],
) with scenarios {
  set_time_limit(120s)
  play(() => {
    owner = signed_in("owner")
    add_tasks(owner, [("Patch", :upkeep, 2)])
    var old_cards = List<Card>()
    for pick in picks {
      shown = card(owner, 1)
      choices = decisions(shown)
      if shown.summary.status is :waiting and pick % 3 == 0 {
        _ = take_tasks(owner, 1)
      } else {
        send_move(owner, choices[Int(pick) % choices.size], shown.summary)
      }

      old_cards.push(shown)
      for old_card in old_cards {
        for move in decisions(old_card) { expect not is_accepted(owner, move, old_card.summary) }
      }
    }
  })
}

test "a comment, or a change to another task, doesn't get a decision refused" with scenarios {
  play(() => {
    owner = signed_in("owner")
    add_five_tasks(owner)
    shown = card(owner, 1).summary
    owner.send(Server.activity.comment(1, "Is this still needed?"))
    expect take_tasks(owner, 1) == [4]
    expect is_accepted(owner, :withdraw, shown)
  })
}

test "a change from before its dialog opened stops a push or a hand-back, but not a correction"
    with scenarios, test_tabs {
  play(() => {
    owner = signed_in("owner")
    add_tasks(owner, [("Patch", :upkeep, 2)])
    (move, accept, is_stopped) = each(
      ("Push ahead", "Push it ahead", true),
      ("Hand back", "Hand it back", true),
      ("Correct size", "Correct it", false),
    )

    if move != "Push ahead" { _ = take_tasks(owner, 1) }
    tab = owner.open_tab("/tasks/1")
    send_move(owner, if move == "Push ahead" { :revise } else { :correct }, card(owner, 1).summary)
    wait(15s)

    log = mark_log(owner)
    tab.click("{move} Patch")
    if move == "Push ahead" { tab.type("Why is it urgent?", "Now") }
    if move == "Correct size" { fill_in_correction(tab, 5, "Less") }
    tab.click(accept)
    if is_stopped {
      expect tab.has_text(css("dialog .form-error"), "this has changed") and lines_since(log) == 0
      wait(5s)
      tab.click(accept)
    }

    expect lines_since(log) == 1 and tab.count(css("dialog")) == 0
  })
}

// An edit goes by the details that its form began with, and not by a Summary.
fn decisions(shown: Card) -> List<Move> { shown.moves.filter(move => move != :revise) }
