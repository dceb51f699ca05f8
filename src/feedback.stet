// Feedback is attached to one partner's step by its id. Whether it's set aside isn't stored, but is
// worked out from the steps, so no change to them can leave it out of date.
import error
import json { Json }
import sql { Row }
import server/db { Page, Tx }
import server/http { Created, SignedIn }
import server/owned
import server/row
import server/row_ids { Id }
import server/verbs { Verbs }
import ./access { Coach, Comments }
import ./moves { Move }
import ./pair { Pair, Partner }
import ./quota
import ./timing { Timed }
import ./track { Track }
import ./versions

pub fn add_routes(edit router: http.Router<Text>) {
  router.change("POST /programs/:id/feedback", add)
  router.query("GET /programs/:id/feedback", list)
  router.change("DELETE /programs/:id/feedback/:feedback_id", remove)
}

// `written_for` is the step as it was then. It shows what the words were about once the step has
// been changed or removed.
data Comment is Row {
  id: Id<Comments>,
  author_id: Int,
  created_at: Moment,
  partner: Partner,
  step_id: Int,
  written_for: json.AsText<Move>,
  text: Text,
}

type State = attached | step_changed | set_aside

data CommentView is Json {
  id: Id<Comments>,
  author_id: Int,
  created_at: Moment,
  partner: Partner,
  text: Text,
  written_for: Move,
  state: State,
  step: Timed?,
}

CommentView is row_ids.Searchable { skip written_for, step }

fn view(comment: Comment, steps: Pair<List<Timed>>) -> CommentView {
  spec own = steps.of(comment.partner)
  claim result.id == comment.id
    and result.partner == comment.partner
    and result.text == comment.text
  claim (result.state is :set_aside) == not own.any(step => step.id == comment.step_id)
  claim (result.state is :set_aside) == (result.step is none)
  claim if result.step is some(step) { step.id == comment.step_id and own.has(step) }
  claim (result.state is :attached) == (result.step?.move == comment.written_for.value)

  Comment { id, author_id, created_at, partner, step_id, written_for, text } = comment
  step = timing.find_step(steps.of(partner), step_id)
  state: State = match step {
    none => :set_aside
    some(now) => if now.move == written_for.value { :attached } else { :step_changed }
  }

  CommentView {
    id,
    author_id,
    created_at,
    partner,
    text,
    written_for: written_for.value,
    state,
    step,
  }
}

type Words = Text where 1 <= it.char_count() <= 2000
data NewComment is Json { partner: Partner, step_id: Int, text: Words }

fn add(caller: SignedIn<Text>, edit tx: Tx, id: Int, new: NewComment) -> Created<CommentView> {
  access.lock_program(caller, edit tx, id)
  steps = timing.both_timed(versions.tracks_shown_to(caller, edit tx, id))
  step = timing.find_step(steps.of(new.partner), new.step_id)
    else fail error.conflict("That partner has no such step.", code: "no_such_step")

  own = access.own_comments(caller)
  quota.check_room(:comments, tx.one<Int>("select count(*) from {own} where program_id = {id}"))
  comment = row.required(tx.execute_one<Comment>("""
    insert into {own.under_parent(id)} (partner, step_id, written_for, text)
    values ({new.partner}, {step.id}, {json.AsText(copy step.move)}, {new.text}) returning *
    """))

  Created(view(comment, steps))
}

fn list(
  caller: SignedIn<Text>,
  edit tx: Tx,
  id: Int,
  paging: owned.Wanted<100>,
) -> Page<CommentView> {
  tracks = versions.tracks_shown_to(caller, edit tx, id)

  // A step that's newer than the skaters' version hasn't been removed from it. Its feedback waits
  // for the next approval.
  comments = access.visible_comments(caller).where("""
    program_id = {id} and step_id <
      case partner when 'lead' then {tracks.lead.next_id}::bigint else {tracks.follow.next_id}::bigint end
    """)

  page = tx.page<Comment>(comments, "id", paging.page())
  steps = timing.both_timed(tracks)
  Page { items: page.items.map(comment => view(comment, steps)), next: page.next }
}

fn remove(caller: SignedIn<Text>, edit tx: Tx, id: Int, feedback_id: Int) {
  tx.must_change(access.delete_comment(caller, id, feedback_id))
}

data Attachment is Row { id: Int, partner: Partner, step_id: Int }

fn without_steps(all: [Attachment], tracks: Pair<Track>) -> List<Int> {
  claim every id: Int {
    result.has(id) == all.any(each => {
      each.id == id and not tracks.of(each.partner).steps.any(step => step.id == each.step_id)
    })
  }

  all.filter(each => not tracks.of(each.partner).has(each.step_id)).map(each => each.id)
}

// Returns the ids of the feedback whose steps aren't among these.
pub fn set_aside(edit tx: Tx, coach: Coach, program_id: Int, tracks: Pair<Track>) -> List<Int> {
  all = tx.all<Attachment>("""
    select id, partner, step_id from {access.comments(coach)} where program_id = {program_id} order by id
    """)

  without_steps(all, tracks)
}
