// What the board shows.
import server/backend { User }
import ../share/rota { Rota }
import ../share/work { Status }
import ./access
import ./cards { Card }
import ./state { State }

pub data Board {
  rota: Rota,
  period_began_at: Moment?,
  waiting: List<Card>,
  in_progress: List<Card>,
}

export query show(user: User, db: State) -> Board {
  Board {
    rota: access.current_rota(db, user),
    period_began_at: access.period_start(db, user, db.open_period()),
    waiting: cards_with(db, user, :waiting),
    in_progress: cards_with(db, user, :in_progress)
      .sorted_by(card => (card.taken?.is_me != true, card.summary.turn else 0)),
  }
}

// Urgent tasks come first, as they were pushed, and then the oldest.
fn cards_with(db: State, user: User, status: Status) -> List<Card> {
  access.tasks_with(db, user, status)
    .sorted_by(((number, task)) => (task.urgency is none, task.urgency?.entry_number else number))
    .map(((number, task)) => cards.card_of(db, user, number, task))
}
