// Runs the server beside a plain model of the team's board, and compares them after every step. The
// model is written from SPEC.md and NOTES.md. It has no ledger or log, and calls none of the
// server's code, so keep it that way.
import calls { Edit }
import server/scenarios { TestClient, kill, start }
import ../share/work { Details, Kind, Points, Status }
import ./access { Move }
import ./backlog
import ./corrections
import ./helpers {
  add_tasks, card, closing, correct, invited, is_accepted, seen, share_out, signed_in, take_tasks,
}
import ./main { play }
import ./mix
import ./periods
import ./state { Figures }

type Actor = ann | bo | owner

data ModelTask {
  number: Int,
  kind: Kind,
  points: Int,
  author: Actor,
  status: Status = :waiting,
  has_owners_size: Bool = false,
}

data ModelTurn {
  number: Int,
  developer: Actor,
  percents: [Int; 3],
  period: Int,
  was_finished: Bool = false,
}

// One kind's line in a period's table, in hundredths of a point.
data ModelLine { brought: Int, due: Int, taken: Int, urgent: Int, adjustments: Int }

fn ModelLine.balance(self) -> Int { @brought + @due - @taken + @adjustments }

data ModelPeriod { lines: List<ModelLine>, percents: [Int; 3], carried: [Int; 3] }

// Each list is in the order that things happened. A turn that's handed back is crossed out.
data Model {
  tasks: List<ModelTask> = [],
  pushes: List<Int> = [],
  turns: List<ModelTurn> = [],
  percents: [Int; 3] = [30, 40, 30],
  closed: List<ModelPeriod> = [],
  adjustments: [Int; 3] = [0, 0, 0],  // in the open period
}

fn Model.open_period(self) -> Int { @closed.size + 1 }

// Counts just these turns.
fn Model.line_for(self, kind: Kind, turns: [ModelTurn]) -> ModelLine {
  own = turns.map(turn => @tasks[turn.number - 1]).filter(task => task.kind == kind)
  ModelLine {
    brought: 0,
    due: turns.sum(turn => @tasks[turn.number - 1].points * turn.percents[Int(kind)]),
    taken: own.sum(task => 100 * task.points),
    urgent: own.filter(task => @pushes.has(task.number)).sum(task => 100 * task.points),
    adjustments: 0,
  }
}

fn Model.open_line(self, kind: Kind) -> ModelLine {
  ModelLine {
    ..@line_for(kind, @turns.filter(turn => turn.period == @open_period())),
    brought: @closed.last().map(period => period.carried[Int(kind)]) else 0,
    adjustments: @adjustments[Int(kind)],
  }
}

fn Model.short_by(self, kind: Kind) -> Int { @open_line(kind).balance() }

fn Model.close(edit self, chosen: [Int; 3]) {
  lines = Kind.all.map(kind => @open_line(kind))
  (total, ahead) = (chosen.sum(), [0, 1, 2].filter(at => lines[at].balance() < 0))
  var carried = chosen
  match ahead {
    [only] => carried[only] = -total
    [earlier, later] => {
      (first, second) = (lines[earlier].balance(), lines[later].balance())
      carried[earlier] = -total * first / (first + second)
      carried[later] = -total - carried[earlier]
    }
    else => {}
  }

  @closed.push(ModelPeriod { lines, percents: @percents, carried })
  @adjustments = [0, 0, 0]
}

fn Model.next(self) -> Int? {
  urgent = @pushes.first_where(number => @tasks[number - 1].status is :waiting)
  if urgent is some(number) { return number }
  var rivals = Kind.all.filter_map(kind => {
    @tasks.first_where(task => task.kind == kind and task.status is :waiting)
  })

  most_short = rivals.map(task => @short_by(task.kind)).max()
  rivals.retain(task => @short_by(task.kind) == most_short)
  largest_share = rivals.map(task => @percents[Int(task.kind)]).max()
  rivals.retain(task => @percents[Int(task.kind)] == largest_share)
  rivals.map(task => task.number).min()
}

fn Model.take_next(edit self, developer: Actor) -> Int? {
  number = try @next()
  @tasks[number - 1].status = :in_progress
  @turns.push(ModelTurn { number, developer, percents: @percents, period: @open_period() })
  number
}

fn Model.coming_turns(self) -> List<Int> {
  var future = copy self, numbers = List<Int>()
  while future.take_next(:ann) is some(number) { numbers.push(number) }
  numbers
}

fn Model.allows(self, actor: Actor, move: Move, number: Int) -> Bool {
  (task, is_owner, is_pushed) = (@tasks[number - 1], actor is :owner, @pushes.has(number))
  theirs = @turns.filter(turn => turn.developer == actor).map(turn => turn.number)
  was_finished = @turns.any(turn => turn.number == number and turn.was_finished)
  is_closed = @turns.any(turn => turn.number == number and turn.period != @open_period())
  match move {
    :finish => task.status is :in_progress and (is_owner or theirs.has(number))
    :reopen => task.status is :done and (is_owner or theirs.has(number))
    :hand_back => task.status is :in_progress
      and (is_owner or (theirs.last() == number and not was_finished and not is_closed))
    :correct => task.status is :in_progress | :done and is_owner
    :push_ahead => task.status is :waiting and is_owner and not is_pushed
    :put_back => task.status is :waiting and is_owner and is_pushed
    :revise | :withdraw =>
      task.status is :waiting and (is_owner or (task.author == actor and not is_pushed))
    :restore => task.status is :withdrawn and is_owner
  }
}

fn Model.may_retitle(self, actor: Actor, number: Int) -> Bool {
  kind = @tasks[number - 1].kind
  actor is :owner or not @tasks[number..].any(task => task.kind == kind and task.status is :waiting)
}

fn Model.may_size(self, actor: Actor, number: Int, points: Int) -> Bool {
  task = @tasks[number - 1]
  actor is :owner or points == task.points or not task.has_owners_size
}

fn Model.resize(edit self, actor: Actor, number: Int, points: Int) {
  edit task = @tasks[number - 1]
  if actor is :owner and points != task.points { task.has_owners_size = true }
  task.points = points
}

// The open period's due and taken are added up afresh, so only a closed period's task needs more.
fn Model.correct(edit self, number: Int, points: Int) {
  late = @turns.filter(turn => turn.number == number and turn.period != @open_period())
  for kind in Kind.all { @adjustments[Int(kind)] -= @line_for(kind, late).balance() }
  @resize(:owner, number, points)
  for kind in Kind.all { @adjustments[Int(kind)] += @line_for(kind, late).balance() }
}

fn Model.make(edit self, actor: Actor, move: Move, number: Int) {
  edit task = @tasks[number - 1]
  match move {
    :finish => {
      task.status = :done
      for edit turn in @turns {
        if turn.number == number { turn.was_finished = true }
      }
    }
    :reopen => task.status = :in_progress
    :hand_back => {
      task.status = :waiting
      late = @turns.filter(turn => turn.number == number and turn.period != @open_period())
      for kind in Kind.all { @adjustments[Int(kind)] -= @line_for(kind, late).balance() }
      @turns.retain(turn => turn.number != number)
    }
    :correct => @correct(number, if task.points == 13 { 5 } else { 13 })  // as `is_accepted` asks
    :push_ahead => @pushes.push(number)
    :put_back => @pushes.retain(other => other != number)
    :revise => @resize(actor, number, 13)  // as `is_accepted` asks
    :withdraw => {
      task.status = :withdrawn
      @pushes.retain(other => other != number)
    }
    :restore => task.status = :waiting
  }
}

// ## Running both

// Small sizes and equal shares make ties common.
type SmallSize = Points where it <= 2

table Split    | percents: [Int; 3] {
  first        | [30, 40, 30]
  all_differ   | [50, 30, 20]
  low_upkeep   | [40, 40, 20]
  no_legal     | [0, 50, 50]
  upkeep_alone | [0, 0, 100]
}

// How much of what it's owed a kind carries. Sevenths seldom divide evenly.
type Sevenths = Int where 0 <= it <= 7

// A `pick` chooses among the tasks that the step could apply to, so that few steps are wasted.
type Step =
  | add(Actor, Kind, SmallSize)
  | make(Actor, Move, pick: u8)
  | push_ahead(pick: u8)
  | hand_back(Actor, pick: u8)
  | reopen_and_hand_back(Actor, pick: u8)
  | edit_by_author(after_owner: Bool, retitles: Bool, SmallSize, pick: u8)
  | change_kind(Kind, pick: u8)
  | correct(Points, pick: u8)
  | share(Split)
  | close(sevenths: [Sevenths; 3])

// Someone may take the next task after the step.
data Round { step: Step, taker: Actor? }

test "the server agrees with a plain model, whatever the team does" (
  backlog: [(Actor, Kind, SmallSize); 9],
  rounds: [Round; 24],
) with scenarios {
  set_time_limit(120s)
  play(() => {
    team = [invited("ann"), invited("bo"), signed_in("owner")]
    var model = Model {}
    for (author, kind, points) in backlog {
      take_step(team, edit model, :add(author, kind, points))
    }

    for at, round in rounds {
      take_step(team, edit model, round.step)
      if at == rounds.size / 2 {
        kill()
        start([])
      }

      compare(team[0], model)
      if round.taker is some(taker) and model.take_next(taker) is some(number) {
        expect take_tasks(team[Int(taker)], 1) == [number]
      }
    }

    compare(team[0], model)
  })
}

// The steps above seldom correct or hand back a task of a closed period, so these do little else.
data PeriodRound {
  turns: [Actor; 2],
  split: Split,
  sevenths: [Sevenths; 3]?,
  sizes: [Points?; 2],
  pick: u8,
}

test "the server agrees with the model over many periods, whatever is handed back" (
  backlog: [(Kind, Points); 12],
  rounds: [PeriodRound; 8],
) with scenarios {
  set_time_limit(120s)
  play(() => {
    team = [invited("ann"), invited("bo"), signed_in("owner")]
    var model = Model {}
    for (kind, points) in backlog {
      add_tasks(team[0], [("Task", kind, points)])
      model.tasks.push(ModelTask { number: model.tasks.size + 1, kind, points, author: :ann })
    }

    for round in rounds {
      take_step(team, edit model, :push_ahead(round.pick))
      for taker in round.turns {
        if model.take_next(taker) is some(number) {
          expect take_tasks(team[Int(taker)], 1) == [number]
        }
      }

      [early, late] = round.sizes
      if early is some(points) { take_step(team, edit model, :correct(points, round.pick)) }
      if round.sevenths is some(sevenths) { take_step(team, edit model, :close(sevenths)) }
      take_step(team, edit model, :share(round.split))
      if late is some(points) {
        take_step(team, edit model, :correct(points, round.pick))
        compare(team[0], model)
      }

      for actor in Actor.all { take_step(team, edit model, :hand_back(actor, round.pick)) }
      take_step(team, edit model, :change_kind(:legal, round.pick))
      compare(team[0], model)
    }
  })
}

fn take_step(team: [TestClient], edit model: Model, step: Step) {
  owner = team[Int(Actor.owner)]
  match step {
    :add(author, kind, points) => {
      add_tasks(team[Int(author)], [("Task", kind, points)])
      model.tasks.push(ModelTask { number: model.tasks.size + 1, kind, points, author })
    }
    :make(actor, move, pick) => try_move(team, edit model, actor, move, pick)
    :push_ahead(pick) => try_move(team, edit model, :owner, :push_ahead, pick)
    :hand_back(actor, pick) => try_move(team, edit model, actor, :hand_back, pick)
    :reopen_and_hand_back(actor, pick) => {
      number = pick_task(model, :finish, pick) else return
      try_move_on(team, edit model, :owner, :finish, number)
      for move in [Move.reopen, Move.hand_back] {
        try_move_on(team, edit model, actor, move, number)
      }
    }
    :edit_by_author(after_owner, retitles, points, pick) => {
      number = pick_task(model, :revise, pick) else return
      author = model.tasks[number - 1].author
      if after_owner { try_edit(team, edit model, :owner, number, retitles, points) }
      try_edit(team, edit model, author, number, retitles, 1)
    }
    :change_kind(kind, pick) => {
      number = pick_task(model, :revise, pick) else return
      was = card(owner, number).summary.details
      _ = owner.send(Server.backlog.revise(number, Edit.of(was, Details { ..was, kind })))
      model.tasks[number - 1].kind = kind
    }
    :correct(points, pick) => {
      number = pick_task(model, :correct, pick) else return
      is_valid = points != model.tasks[number - 1].points
      was_warned = card(owner, number).closed_turn is not none
      call = Server.corrections.correct_size(
        seen(owner, number),
        points,
        "A wrong guess",
        was_warned: was_warned,
      )
      expect owner.post_call(call).status() == (if is_valid { 200 } else { 400 })
      if is_valid { model.correct(number, points) }
    }
    :share(split) => {
      [legal, service, upkeep] = split.percents
      share_out(owner, legal, service, upkeep)
      model.percents = split.percents
    }
    :close(sevenths) => {
      var chosen = [0; 3]
      for at, kind in Kind.all { chosen[at] = max(model.short_by(kind), 0) * sevenths[at] / 7 }
      owner.send(closing(owner, "Period", chosen))
      model.close(chosen)
    }
  }
}

fn pick_task(model: Model, move: Move, pick: u8) -> Int? {
  choices = model.tasks.filter(task => model.allows(:owner, move, task.number))
  if choices.is_empty() { none } else { choices[Int(pick) % choices.size].number }
}

fn try_move(team: [TestClient], edit model: Model, actor: Actor, move: Move, pick: u8) {
  number = pick_task(model, move, pick) else 1
  try_move_on(team, edit model, actor, move, number)
}

fn try_move_on(team: [TestClient], edit model: Model, actor: Actor, move: Move, number: Int) {
  shown = card(team[Int(actor)], number)
  allowed = Move.all.filter(it => model.allows(actor, it, number))
  expect shown.moves == allowed
  is_valid = allowed.has(move) and (move != :revise or model.may_size(actor, number, 13))
  expect is_accepted(team[Int(actor)], move, shown.summary) == is_valid
  if is_valid { model.make(actor, move, number) }
  expect card(team[0], number).summary.status == model.tasks[number - 1].status
}

fn try_edit(
  team: [TestClient],
  edit model: Model,
  actor: Actor,
  number: Int,
  retitles: Bool,
  points: Points,
) {
  editor = team[Int(actor)]
  shown = card(editor, number)
  if model.allows(actor, :revise, number) {
    expect shown.locks.has(:title) == not model.may_retitle(actor, number)
    expect shown.locks.has(:size) == not model.may_size(actor, number, 21)
  }

  was = shown.summary.details
  now = Details { ..was, title: if retitles { "{was.title}+" } else { copy was.title }, points }
  is_valid = model.allows(actor, :revise, number)
    and (not retitles or model.may_retitle(actor, number))
    and model.may_size(actor, number, points)
  status = editor.post_call(Server.backlog.revise(number, Edit.of(was, now))).status()
  expect status == (if is_valid { 200 } else { 403 })
  expect card(editor, number).summary.details == (if is_valid { now } else { was })
  if is_valid { model.resize(actor, number, points) }
}

fn compare(viewer: TestClient, model: Model) {
  report = viewer.send(Server.mix.report())
  expect report.rota.forecast(99).map(ticket => ticket.number) == model.coming_turns()
  expect lines_of(report.open) == Kind.all.map(kind => model.open_line(kind))
  expect report.open.ledger == report.rota.ledger and report.balances.last() == report.rota.ledger
  expect report.steps.count(step => step is :close(..)) == model.closed.size

  totals = report.all_time
  expect lines_of(Figures { period: 0, ledger: totals.ledger, urgent_points: totals.urgent_points })
    == Kind.all.map(kind => model.line_for(kind, model.turns))
  for at, kind in Kind.all {
    expect report.rota.ledger.owed(kind) == model.short_by(kind)
    expect totals.written_off.get(kind)
      == model.closed.sum(period => period.lines[at].balance() - period.carried[at])
  }

  for at, period in model.closed {
    shown = viewer.send(Server.periods.show(at + 1))
    expect period == ModelPeriod {
      lines: lines_of(shown.figures),
      percents: [shown.shares.legal, shown.shares.service, shown.shares.upkeep],
      carried: [shown.carried.legal, shown.carried.service, shown.carried.upkeep],
    }
  }
}

fn lines_of(figures: Figures) -> List<ModelLine> {
  Kind.all.map(kind => {
    account = figures.ledger.account(kind)
    ModelLine {
      brought: account.brought_forward,
      due: account.earned,
      taken: 100 * account.spent_points,
      urgent: 100 * figures.urgent_points.get(kind),
      adjustments: account.adjustments,
    }
  })
}
