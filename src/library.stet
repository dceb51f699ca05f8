// The routes for a coach's library of phrases.
import error
import json { Json }
import sql { Row }
import server/db { Page, Tx }
import server/http { Created }
import server/owned
import server/row
import server/row_ids { Id }
import server/verbs { Verbs }
import ./access { Coach, Phrases }
import ./drafts
import ./fields
import ./names { Name }
import ./pair { Pair, each_partner }
import ./phrase { Part, Phrase }
import ./quota
import ./revision as revisions { Seen }
import ./seams
import ./sent_steps { SentPart }

pub fn add_routes(edit router: http.Router<Text>) {
  router.change("POST /phrases", add)
  router.read("GET /phrases", list)
  router.query("GET /phrases/:id", show)
  router.change("PUT /phrases/:id", rewrite)
  router.change("POST /phrases/:id/mirror", mirror)
  router.change("POST /phrases/:id/copies", add_copy)
  router.change("DELETE /phrases/:id", remove)
}

data Entry is Row { id: Int, revision: Int, name: Text, is_link: Bool, steps: json.AsText<Phrase> }

fn find(edit tx: Tx, coach: Coach, id: Int) -> Entry {
  error.found(tx.find<Entry>(access.phrases(coach), id))
}

// ## Reading

pub fn steps_of(edit tx: Tx, coach: Coach, id: Int) -> Phrase {
  find(edit tx, coach, id).steps.value
}

pub fn links(edit tx: Tx, coach: Coach) -> List<seams.Link> {
  entries = tx.all<Entry>("select * from {access.phrases(coach)} where is_link order by id")
  entries.flat_map(entry => seams.both_ways(entry.id, entry.name, entry.steps.value))
}

data Summary is Json, Row { id: Int, revision: Int, name: Text, is_link: Bool }

fn list(coach: Coach, paging: owned.Wanted<100>) -> Page<Summary> {
  db.page<Summary>(access.phrases(coach), "id", paging.page())
}

data PhraseView is Json {
  id: Id<Phrases>,
  revision: Int,
  name: Text,
  is_link: Bool,
  lead: Part,
  follow: Part,
  used_by: List<drafts.Summary>,
}

PhraseView is row_ids.Searchable { skip lead, follow }

fn show(coach: Coach, edit tx: Tx, id: Int) -> PhraseView {
  Entry { revision, name, is_link, steps, .. } = find(edit tx, coach, id)
  parts = steps.value.parts
  used_by = tx.all<drafts.Summary>(
    "select id, revision, name, status from {drafts.using(coach, id)} order by id"
  )
  PhraseView {
    id: Id(id),
    revision,
    name,
    is_link,
    lead: parts.lead,
    follow: parts.follow,
    used_by,
  }
}

// ## Writing

fn insert(
  edit tx: Tx,
  coach: Coach,
  name: Str,
  is_link: Bool,
  take steps: Phrase,
) -> Created<PhraseView> {
  phrases = access.phrases(coach)
  quota.check_room(:phrases, tx.one<Int>("select count(*) from {phrases}"))
  id = row.required(tx.execute_one<Int>("""
    insert into {phrases} (name, is_link, steps) values ({name}, {is_link}, {json.AsText(steps)})
    returning id
    """))

  Created(show(coach, edit tx, id))
}

data NewPhrase is Json { name: Name, is_link: Bool = false, lead: SentPart, follow: SentPart }

fn add(coach: Coach, edit tx: Tx, new: NewPhrase) -> Created<PhraseView> {
  parts = Pair {
    lead: sent_steps.accept(edit tx, :lead, new.lead, []),
    follow: sent_steps.accept(edit tx, :follow, new.follow, []),
  }

  insert(edit tx, coach, new.name, new.is_link, Phrase { parts })
}

data NewCopy is Json { name: Name, is_mirrored: Bool = false }

// The copy's steps keep their ids, so it can take the original's place in a program without
// anything being lost. From then on, the two are edited separately.
fn add_copy(coach: Coach, edit tx: Tx, id: Int, new: NewCopy) -> Created<PhraseView> {
  entry = find(edit tx, coach, id)
  insert(edit tx, coach, new.name, entry.is_link, entry.steps.value.mirrored_if(new.is_mirrored))
}

fn find_to_change(edit tx: Tx, coach: Coach, id: Int, seen: Int) -> Entry {
  entry = find(edit tx, coach, id)
  revisions.check_current(seen, entry.revision)
  entry
}

fn save(edit tx: Tx, coach: Coach, before: Entry, after: Entry) -> PhraseView {
  tx.save(access.phrases(coach), before, Entry { ..after, revision: before.revision + 1 })
  drafts.update_phrase(edit tx, coach, before.id, after.steps.value)
  show(coach, edit tx, before.id)
}

// What's left out stays as it is. A partner's steps can't be null, since they can't be cleared.
data Rewritten is Json {
  revision: Int,
  name: Name? = none,
  is_link: Bool? = none,
  lead: SentPart?? = none,
  follow: SentPart?? = none,
}

fn rewrite(coach: Coach, edit tx: Tx, id: Int, sent: Rewritten) -> PhraseView {
  // A partner who's left out keeps their steps, with their ids.
  claim before save(_, _, stored, edited) {
    (was, now) = (stored.steps.value.parts, edited.steps.value.parts)
    (if sent.lead is none { now.lead == was.lead })
      and (if sent.follow is none { now.follow == was.follow })
  }

  entry = find_to_change(edit tx, coach, id, sent.revision)
  known = entry.steps.value.parts
  edits = Pair { lead: sent.lead, follow: sent.follow }
  parts = each_partner(who => match fields.not_null(who.name, edits.of(who)) {
    some(steps) => sent_steps.accept(edit tx, who, steps, known.of(who))
    none => known.of(who)
  })

  save(edit tx, coach, entry, Entry {
    ..entry,
    name: sent.name else entry.name,
    is_link: sent.is_link else entry.is_link,
    steps: json.AsText(Phrase { parts }),
  })
}

fn mirror(coach: Coach, edit tx: Tx, id: Int, seen: Seen) -> PhraseView {
  entry = find_to_change(edit tx, coach, id, seen.revision)
  save(edit tx, coach, entry, Entry { ..entry, steps: json.AsText(entry.steps.value.mirrored()) })
}

fn remove(coach: Coach, edit tx: Tx, id: Int) {
  uses = access.phrase_uses(coach)
  if tx.one<Int>("select program_id from {uses} where phrase_id = {id} limit 1") is some(program) {
    fail error.conflict("Program {program} uses this phrase.", code: "phrase_in_use")
  }

  tx.must_change("delete from {access.phrases(coach)} where id = {id}")
}
