// Who may see what. Queries and mutations get their rows from these functions, and don't test the
// user themselves.
import server/backend { User }
import ./state { Question, State }

// Every member may read every question. They come with their numbers, oldest first.
pub fn questions(db: State, _member: User) -> List<(Int, Question)> { db.questions.all().to_list() }
