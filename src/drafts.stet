// What a change would do at each hotel, and what's still unanswered.
import error
import json { Json }
import server/db { Page, Tx }
import server/http
import server/verbs { Verbs }
import ./access { AtHotel, GroupController, Identity }
import ./answers
import ./books
import ./changes { Status, Summary }
import ./core/draft { Draft, Plan, Question, Repairs }
import ./hotels { Hotel }
import ./paging { Paging }
import ./route_limits

pub fn add_routes(edit router: http.Router<Identity>) {
  // A draft or a record may have 120,000 budget lines: 100 parts in each of 1,200 months. And
  // working one out compares the name of every code in its categories, active or not.
  router.with(http.Options { cpu: 2s }, routes => {
    routes.query("GET /hotels/:hotel_id/changes/:change_id", show_draft)
    routes.query("GET /hotels/:hotel_id/questions", list_questions)
  })

  router.with(
    route_limits.group_wide,
    routes => routes.query("GET /changes/:change_id/questions", show_progress),
  )
}

pub fn current(edit tx: Tx, hotel: AtHotel, change_id: Int, plan: Plan) -> Draft {
  // It's the proved calculation, on this hotel's books and its answers to this change.
  claim if succeeds {
    last books.load(hotel: hotel, plan: plan) returned loaded
      and last books.inactive_names(hotel: hotel, plan: plan) returned inactive
      and last answers.load(hotel: hotel, change_id: change_id) returned said
      and result == draft.prepare(plan, loaded, inactive, said)
  }

  draft.prepare(
    plan,
    books.load(edit tx, hotel, plan),
    books.inactive_names(edit tx, hotel, plan),
    answers.load(edit tx, hotel, change_id),
  )
}

// The books lose their old lines and rules at activation, so this is the only trace of those.
pub fn record(edit tx: Tx, hotel: AtHotel, change_id: Int, take repairs: Repairs) {
  tx.execute("""
    insert into {access.applied_repairs(hotel)} (change_id, hotel_id, repairs)
    values ({change_id}, {hotel.id}, {json.AsText(repairs)})
    """)
}

// A hotel that joined after the change has no record of it, and gets 404.
fn recorded(edit tx: Tx, hotel: AtHotel, change_id: Int) -> Repairs {
  error.found(
    tx.one<json.AsText<Repairs>>(
      "select repairs from {access.applied_repairs(hotel)} where change_id = {change_id}"
    )
  ).value
}

data DraftView is Json { status: Status, questions: List<Question>, repairs: Repairs }

fn show_draft(hotel: AtHotel, edit tx: Tx, change_id: Int) -> DraftView {
  change = changes.find(edit tx, change_id)
  status = change.summary.value.status
  match status {
    :draft => {
      drafted = current(edit tx, hotel, change_id, change.plan.value)
      DraftView { status, questions: drafted.questions(), repairs: drafted.repairs }
    }
    :active => DraftView { status, questions: [], repairs: recorded(edit tx, hotel, change_id) }
  }
}

data ChangeQuestions is Json { change_id: Int, questions: List<Question> }

// Lists each change that's still a draft, with what it asks of this hotel.
fn list_questions(hotel: AtHotel, edit tx: Tx, paging: Paging) -> Page<ChangeQuestions> {
  open = tx.page<Summary>(access.changes().where("status = 'draft'"), "id", paging.page())
  items = open.items.map(change => {
    plan = changes.find_draft(edit tx, change.id)
    ChangeQuestions {
      change_id: change.id,
      questions: current(edit tx, hotel, change.id, plan).questions(),
    }
  })

  Page { items, next: open.next }
}

data Waiting is Json { hotel: Hotel, questions: List<Question> }
data Progress is Json { is_ready: Bool, waiting_for: List<Waiting> }

fn show_progress(group: GroupController, edit tx: Tx, change_id: Int) -> Progress {
  plan = changes.find_draft(edit tx, change_id)
  var waiting_for = List<Waiting>()
  for hotel in hotels.all(group, edit tx) {
    questions = current(edit tx, access.at_hotel(group, hotel.id), change_id, plan).questions()
    if not questions.is_empty() { waiting_for.push(Waiting { hotel, questions }) }
  }

  Progress { is_ready: waiting_for.is_empty(), waiting_for }
}
