// A faction's reasons for its vote, in words.
import extra/tui { Run, Style }
import ./chamber { FactionId }
import ./look { signed, style_of_sign }
import ./passage { Reading, Session }

data Reason { full: Text, brief: Text, style: Style }

// Names the clauses by their initials if their titles wouldn't fit in `width` columns.
pub fn explain(session: Session, reading: Reading, id: FactionId, width: Int) -> List<Run> {
  reasons = match reading.ballots[id] {
    :nothing_to_enact => return []
    :vetoed => deal_breakers(session, reading, id)
    :weighed(_) => pros_and_cons(session, reading, id)
  }

  if reasons.is_empty() {
    return [Run { text: "nothing in it for them", style: look.muted }]
  }

  fits = reasons.map(reason => reason.full).join(", ").size <= width
  var runs = List<Run>()
  for reason in reasons {
    if not runs.is_empty() {
      runs.push(Run { text: if fits { ", " } else { " " } })
    }

    runs.push(Run { text: if fits { reason.full } else { reason.brief }, style: reason.style })
  }

  runs
}

fn deal_breakers(session: Session, reading: Reading, id: FactionId) -> List<Reason> {
  var reasons = List<Reason>()
  for at, clause in session.clauses {
    if session.chamber[id].stances[at].breaks_deal(reading.bill[at]) {
      reasons.push(Reason {
        full: "refuses {clause.title}",
        brief: "veto:{look.initial(clause)}",
        style: look.bad,
      })
    }
  }

  reasons
}

fn pros_and_cons(session: Session, reading: Reading, id: FactionId) -> List<Reason> {
  bloc = session.chamber[id]
  var reasons = List<Reason>()
  for at, clause in session.clauses {
    appeal = bloc.stances[at].appeal(reading.bill[at])
    if appeal != 0 {
      reasons.push(weighing(clause.title, look.initial(clause), appeal))
    } else if reading.bill[at] is :stuck | :unpaid and bloc.stances[at] != :weighs(0) {
      reasons.push(Reason {
        full: "{clause.title} moot",
        brief: "{look.initial(clause)}=0",
        style: look.warning,
      })
    }
  }

  mood = bloc.mood(reading.histories[id])
  if mood != 0 {
    reasons.push(weighing(bloc.temper.name, bloc.temper.name, mood))
  }

  reasons
}

fn weighing(name: Str, short_name: Str, amount: Int) -> Reason {
  Reason {
    full: "{name} {signed(amount)}",
    brief: "{short_name}{signed(amount)}",
    style: style_of_sign(amount),
  }
}
