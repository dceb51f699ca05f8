// Who is calling, and which rows they may reach. A statement takes each table from one of these
// functions, so a handler can't forget the rule.

import error
import json { Json }
import keys
import sql { Row }
import server/auth
import server/db { Tx }
import server/http { SignedIn, Staff }
import server/row_ids
import server/tables
import server/verbs
import ./pair { Partner }

// ## Callers

// In order of rank, since the library knows a role by its number.
pub type Role = skater | coach | admin
pub Role is Json
pub Role is Row

// The first migration adds this account.
const admin_id: Str = "1"

data TokenOwner is Row { id: Int, role: Role }

// The admin's token is a setting. Every other is stored, as its hash.
pub fn sign_in(request: http.SignInRequest, admin_token: keys.Key) -> auth.SignIn<Text> {
  proof = auth.verify_key("ADMIN_TOKEN", request.bearer(), admin_token) catch e {
    return auth.key_unavailable(e)
  }

  if proof is not none {
    return auth.by_proof_lookup(proof, _ => :found(copy admin_id, Int(Role.admin)))
  }

  auth.by_hash(request.bearer(), hash => {
    owner = Accounts.whole().find_by_token<TokenOwner>("token_hash", hash) else return :unknown
    :found("{owner.id}", Int(owner.role))
  })
}

pub fn account_id(caller: SignedIn<Text>) -> Int {
  caller.id.to_int() else panic("sign_in only returns numbers as ids")
}

pub fn is_coach(caller: SignedIn<Text>) -> Bool { caller.role == Int(Role.coach) }

// A caller who is a coach. The admin isn't one. A coach's writes take turns, so what one has
// checked about their skaters, phrases and drafts is still true when it commits.
pub check Coach { pub readonly id: Int, owner: auth.Owner }

pub Coach is verbs.Caller<Text> {
  checks = ["coach"]
  fn admit(take by: SignedIn<Text>, _given: (), edit tx: Tx) -> Coach {
    if not is_coach(by) { fail error.forbidden("Only a coach can do this.") }
    tx.lock(by.owner())
    Coach { id: account_id(by), owner: by.owner() }
  }
}

// ## Accounts

pub type Accounts {}

Accounts is tables.Shared {
  name = "account"
  fixed = ["role", "coach_id"]
}

pub fn coaches(_admin: Staff<Text>) -> sql.Writable<Accounts, sql.Everyone> {
  Accounts.rows().restrict_to("role = 'coach'")
}

pub fn skaters(coach: Coach) -> sql.Writable<Accounts, sql.Everyone> {
  Accounts.rows().restrict_to("coach_id = {coach.id}")
}

// ## Phrases

pub type Phrases {}

Phrases is tables.OfMember {
  name = "phrase"
  member_column = "coach_id"
}

// A change that replies with a row's text needs its `Id`, so that the reply isn't repeated after
// the row has been deleted.
pub Phrases is row_ids.Table {
  Key = Int
  fn column() -> row_ids.Column { Phrases.whole().ids_in("id") }
}

pub fn phrases(coach: Coach) -> sql.Writable<Phrases> { Phrases.writable(coach.owner) }

// ## Programs

pub type Programs {}

Programs is tables.Shared {
  name = "program"
  fixed = ["coach_id"]
}

pub Programs is row_ids.Table {
  Key = Int
  fn column() -> row_ids.Column { Programs.whole().ids_in("id") }
}

pub fn programs(coach: Coach) -> sql.Writable<Programs, sql.Everyone> {
  Programs.rows().restrict_to("coach_id = {coach.id}")
}

// Which phrases each draft uses.
pub type PhraseUses {}

PhraseUses is tables.OfMember {
  name = "phrase_use"
  member_column = "coach_id"
}

pub fn phrase_uses(coach: Coach) -> sql.Writable<PhraseUses> { PhraseUses.writable(coach.owner) }

fn visible(caller: SignedIn<Text>) -> sql.Writable<Programs, sql.Everyone> {
  me = account_id(caller)
  Programs.rows().where_any(["coach_id = {me}", "lead_id = {me}", "follow_id = {me}"])
}

// Those that the caller coaches or skates.
pub fn visible_programs(caller: SignedIn<Text>) -> sql.Rows<Programs> {
  visible(caller).read_only()
}

// A write that a skater may make has no `Coach`, so it begins with this. Nobody else can then
// change the program or add feedback to it until that commits.
pub fn lock_program(caller: SignedIn<Text>, edit tx: Tx, id: Int) {
  _ = error.found(tx.one<Int>("select id from {visible(caller)} where id = {id} for no key update"))
}

// This is all of a program's own row that a skater may write.
pub fn mark_learned(
  skater: SignedIn<Text>,
  id: Int,
  partner: Partner,
  version: Int,
) -> sql.Statement {
  (me, all) = (account_id(skater), Programs.rows())
  match partner {
    :lead => "update {all} set lead_learned = {version} where id = {id} and lead_id = {me}"
    :follow => "update {all} set follow_learned = {version} where id = {id} and follow_id = {me}"
  }
}

// ## What belongs to a program

pub type Versions {}

Versions is tables.OfParent {
  Parent = Programs
  name = "version"
  parent_column = "program_id"
}

pub fn versions(coach: Coach) -> sql.Writable<Versions, sql.Children> {
  Versions.under(programs(coach).as_parents()).writable()
}

pub fn visible_versions(caller: SignedIn<Text>) -> sql.Rows<Versions> {
  Versions.under(visible(caller).as_parents()).readable()
}

// Each row is one piece of feedback.
pub type Comments {}

Comments is tables.OfParent {
  Parent = Programs
  name = "feedback"
  parent_column = "program_id"
  author_column = "author_id"
  fixed = ["partner", "step_id"]
}

pub Comments is row_ids.Table {
  Key = Int
  fn column() -> row_ids.Column { Comments.whole(Programs.whole()).ids_in("id") }
}

pub fn comments(coach: Coach) -> sql.Rows<Comments> {
  Comments.under(programs(coach).as_parents()).readable()
}

pub fn visible_comments(caller: SignedIn<Text>) -> sql.Rows<Comments> {
  Comments.under(visible(caller).as_parents()).readable()
}

pub fn own_comments(caller: SignedIn<Text>) -> sql.Writable<Comments, sql.Children> {
  Comments.under(visible(caller).as_parents()).mine(caller.owner())
}

// A coach may delete anyone's feedback on their program, and a skater only their own.
pub fn delete_comment(caller: SignedIn<Text>, program_id: Int, id: Int) -> sql.Statement {
  if is_coach(caller) {
    all = Comments.under(visible(caller).as_parents()).by_anyone()
    return "delete from {all} where program_id = {program_id} and id = {id}"
  }

  "delete from {own_comments(caller)} where program_id = {program_id} and id = {id}"
}
