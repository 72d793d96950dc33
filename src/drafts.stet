// What a change would do at each hotel, and what's still unanswered.
import json { Json }
import server/db { Page, Tx }
import server/http
import server/verbs { Verbs }
import ./access { AtHotel, GroupController }
import ./changes { Summary }
import ./core/approval { Rule }
import ./core/budget { Line }
import ./core/draft { Answers, Books, Draft, Mapping, Plan, Question }
import ./hotels { Hotel }
import ./paging { Paging }

pub fn add_routes(edit router: http.Router<Text>) {
  router.query("GET /hotels/:hotel_id/changes/:change_id", show_draft)
  router.query("GET /hotels/:hotel_id/questions", list_questions)
  router.query("GET /changes/:change_id/questions", show_progress)
}

pub fn load_books(edit tx: Tx, hotel: AtHotel, plan: Plan) -> Books {
  ids = plan.sources.map(source => source.id)
  Books {
    codes: tx.all<Mapping>("""
      select code as key, name, category_id from {access.codes(hotel)}
      where is_active and category_id = any({ids}) order by code
      """),
    suppliers: tx.all<Mapping>("""
      select supplier as key, name, category_id from {access.supplier_defaults(hotel)}
      where category_id = any({ids}) order by supplier
      """),
    budget: tx.all<Line>("""
      select * from {access.budget_lines(hotel)}
      where category_id = any({ids}) order by month, category_id
      """),
    rules: tx.all<Rule>("""
      select * from {access.approval_rules(hotel)}
      where category_id = any({ids}) order by category_id
      """),
  }
}

pub fn current(edit tx: Tx, hotel: AtHotel, _change_id: Int, plan: Plan) -> Draft {
  draft.prepare(plan, load_books(edit tx, hotel, plan), Answers {})
}

data DraftView is Json { questions: List<Question>, repairs: Draft }

fn show_draft(hotel: AtHotel, edit tx: Tx, change_id: Int) -> DraftView {
  plan = changes.find_draft(edit tx, change_id)
  repairs = current(edit tx, hotel, change_id, plan)
  DraftView { questions: repairs.questions(), repairs }
}

data ChangeQuestions is Json { change_id: Int, questions: List<Question> }

// Lists each change that's still a draft, with what it asks of this hotel.
fn list_questions(hotel: AtHotel, edit tx: Tx, paging: Paging) -> Page<ChangeQuestions> {
  open = tx.page<Summary>(access.changes().where("status = 'draft'"), "id", paging.page())
  items = open.items.map(change => {
    plan = changes.find_draft(edit tx, change.id)
    ChangeQuestions {
      change_id: change.id,
      questions: current(edit tx, hotel, change.id, plan).questions(),
    }
  })

  Page { items, next: open.next }
}

data Waiting is Json { hotel: Hotel, questions: List<Question> }
data Progress is Json { is_ready: Bool, waiting_for: List<Waiting> }

fn show_progress(group: GroupController, edit tx: Tx, change_id: Int) -> Progress {
  plan = changes.find_draft(edit tx, change_id)
  var waiting_for = List<Waiting>()
  for hotel in hotels.all(group, edit tx) {
    questions = current(edit tx, access.at_hotel(group, hotel.id), change_id, plan).questions()
    if not questions.is_empty() { waiting_for.push(Waiting { hotel, questions }) }
  }

  Progress { is_ready: waiting_for.is_empty(), waiting_for }
}
