// The questions, as members read them.
import server/backend { User }
import ./access
import ./state { State }

pub type Wording = state.Wording

pub data OpenQuestion { key number: Int, wording: Wording }

export query open(user: User, db: State) -> List<OpenQuestion> {
  access.questions(db, user)
    .map(((number, saved)) => OpenQuestion { number, wording: saved.wording })
}
