// Who may see what. Queries and mutations get their rows from these functions, and don't test the
// user themselves.
import calls
import server/backend { User }
import ./state { Question, State }

// Every member may read every question. They come with their numbers, oldest first.
pub fn questions(db: State, _member: User) -> List<(Int, Question)> { db.questions.all().to_list() }

pub fn question(db: State, _member: User, number: Int) -> Question {
  db.questions.get(number) else fail calls.not_found("There's no question with that number.")
}
