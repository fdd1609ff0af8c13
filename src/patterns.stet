// The patterns that instructors set.
import server/backend { User }
import ../share/design { Design, Stage }
import ./access
import ./state { State }

pub data Pattern { key id: Text, design: Design, stage: Stage }

fn shown(id: Str, saved: state.Pattern) -> Pattern {
  Pattern { id, design: saved.design, stage: saved.stage }
}

export query list(user: User, db: State) -> List<Pattern> {
  access.patterns(db, user).map(((id, saved)) => shown(id, saved))
}
