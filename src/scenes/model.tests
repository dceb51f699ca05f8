// Runs generated changes on the server and on a plain model, which calls none of the server's code.
// In the model a program only lists its phrases, and their steps are looked up when they're needed.
import json
import keys
import server/scenarios { Reply, TestClient, kill, start }
import ./clients {
  Program, Skater, add_coach, add_program, add_skater, column, fake_keys, phrase_json, steps_json,
  with_server,
}

with scenarios
with Keys, keys.KeyChecks = fake_keys()

const partners: [Str] = ["lead", "follow"]

// `id` is the server's, and none until the step has been sent. Every step ends in a waltz hold, and
// starts in one if `hold` is 0. Otherwise that's 1 for a kilian hold, or -1 for its reverse.
data Step {
  id: Int?,
  starts_left: Bool,
  ends_left: Bool,
  beats: Int,
  hold: Int = 0,
  is_named_left: Bool = true,
}

data Phrase { id: Int, parts: List<List<Step>> }

// `tag` tells the uses of a phrase apart.
data Use { tag: Int, phrase: Int, is_mirrored: Bool }

// One partner's step in one use of a phrase.
data Place { partner: Int, tag: Int, step_id: Int? }
data Placed { place: Place, step: Step, beat: Int }

// `approvals` is how many there had been when it was written.
data Note { id: Int, place: Place, approvals: Int }
data Accent { place: Place, beat: Int, server_id: Int }
data Version { body: Text, steps: List<Placed>, accents: List<Accent> }

data Dance {
  server: Program,
  skaters: List<Skater>,
  learned: List<Int?> = [none, none],
  uses: List<Use> = [],
  notes: List<Note> = [],
  accents: List<Accent> = [],
  versions: List<Version> = [],
  music: Int? = none,
}

data Model { coach: TestClient, phrases: List<Phrase>, dances: List<Dance>, tags: Int = 0 }

fn flipped(step: Step) -> Step {
  Step {
    ..step,
    starts_left: not step.starts_left,
    ends_left: not step.ends_left,
    hold: -step.hold,
    is_named_left: not step.is_named_left,
  }
}

fn name_of(step: Step) -> Text {
  if step.is_named_left { "LFO-left" } else { "RFO-right" }
}

// One partner's steps, each with the tag of its use.
fn Model.steps(self, dance: Dance, partner: Int) -> List<(Int, Step)> {
  dance.uses.flat_map(use => @phrases[use.phrase].parts[partner].map(step => {
    (use.tag, if use.is_mirrored { flipped(step) } else { step })
  }))
}

// Both partners' steps, each with its beat.
fn Model.placed(self, dance: Dance) -> List<Placed> {
  var placed = List<Placed>()
  for partner in 0..2 {
    var beat = 1
    for (tag, step) in @steps(dance, partner) {
      placed.push(Placed { place: Place { partner, tag, step_id: step.id }, step, beat })
      beat += step.beats
    }
  }

  placed
}

fn Model.breaks(self, dance: Dance) -> List<Int> {
  var found = List<Int>()
  for partner in 0..2 {
    steps = @steps(dance, partner)
    for at in 1..steps.size {
      if steps[at].1.starts_left == steps[at - 1].1.ends_left and steps[at].1.hold == 0 { continue }
      found.push_unique(
        dance.uses.find_where(use => use.tag == steps[at].0) else panic("it's used")
      )
    }
  }

  found.sorted()
}

fn Model.is_sound(self, dance: Dance) -> Bool {
  totals = [0, 1].map(partner => @steps(dance, partner).sum(each => each.1.beats))
  totals[0] > 0
    and totals[0] == totals[1]
    and @breaks(dance).is_empty()
    and (dance.music is none or dance.music == totals[0])
}

fn starting_hold(step: Step) -> Text { ["reverse_kilian", "waltz", "kilian"][step.hold + 1] }

fn hold_on(steps: [Placed], partner: Int, beat: Int) -> Text? {
  for each in steps {
    if each.place.partner != partner { continue }
    if each.beat == beat { return starting_hold(each.step) }
    if each.beat < beat < each.beat + each.step.beats and each.step.hold == 0 { return "waltz" }
  }

  none
}

// Both partners always finish in a waltz hold, so there's no clash at the end.
fn clashes_json(steps: [Placed]) -> Text {
  var clashes = List<Text>()
  for beat in Set.of(steps.map(each => each.beat)).keys().sorted() {
    lead = hold_on(steps, 0, beat) else continue
    follow = hold_on(steps, 1, beat) else continue
    if lead != follow {
      clashes.push("\{\"beat\":{beat}.00,\"lead\":\"{lead}\",\"follow\":\"{follow}\"}")
    }
  }

  "[{clashes.join(",")}]"
}

fn beats_of(steps: [Placed]) -> Text { steps.map(each => "{each.beat}.00").join(" ") }

fn beat_of(steps: [Placed], place: Place) -> Int? {
  steps.first_where(each => each.place == place)?.beat
}

fn expect_steps(reply: Reply, placed: [Placed]) {
  for partner, name in partners {
    own = placed.filter(each => each.place.partner == partner)
    expect column(reply, "steps.{name}", "beat") == beats_of(own)
    expect column(reply, "steps.{name}", "move.name")
      == own.map(each => name_of(each.step)).join(" ")
    expect column(reply, "steps.{name}", "move.beats")
      == own.map(each => "{each.step.beats}.00").join(" ")
    expect column(reply, "steps.{name}", "move.end.foot")
      == own.map(each => if each.step.ends_left { "left" } else { "right" }).join(" ")
    expect column(reply, "steps.{name}", "move.start.hold")
      == own.map(each => starting_hold(each.step)).join(" ")
  }
}

fn is_same_move(one: Step, other: Step) -> Bool { Step { ..other, id: one.id } == one }

// Whether one of `steps` is the same move on the same beat.
fn skates(steps: [Placed], one: Placed) -> Bool {
  steps.any(other => other.beat == one.beat and is_same_move(one.step, other.step))
}

fn only_in(steps: [Placed], others: [Placed]) -> List<Placed> {
  steps.filter(one => beat_of(others, one.place) is none)
}

fn expect_changes(reply: Reply, path: Str, partner: Int, both_known: [Placed], both_now: [Placed]) {
  known = both_known.filter(each => each.place.partner == partner)
  now = both_now.filter(each => each.place.partner == partner)
  var relearn = List<Placed>(), reasons = List<Text>(), dropped = List<Placed>()
  if not (now.all(one => skates(known, one)) and known.all(one => skates(now, one))) {
    dropped = only_in(known, now).filter(was => not skates(only_in(now, known), was))
    for one in now {
      if known.first_where(each => each.place == one.place) is some(was) {
        if skates([was], one) { continue }
        reasons.push(if is_same_move(was.step, one.step) { "moved" } else { "changed" })
      } else {
        if skates(only_in(known, now), one) { continue }
        reasons.push("new")
      }

      relearn.push(one)
    }
  }

  expect column(reply, "{path}.relearn", "step.beat") == beats_of(relearn)
  expect column(reply, "{path}.relearn", "reason") == reasons.join(" ")
  expect column(reply, "{path}.dropped", "beat") == beats_of(dropped)
}

fn accent_states(accents: [Accent], steps: [Placed]) -> List<Text> {
  accents.map(accent => match beat_of(steps, accent.place) {
    some(beat) => if beat == accent.beat { "on_its_step" } else { "step_moved" }
    none => "step_removed"
  })
}

fn expect_feedback(listed: Reply, notes: [Note], steps: [Placed]) {
  expect column(listed, "items", "id") == notes.map(note => "{note.id}").join(" ")
  for index, note in notes {
    match beat_of(steps, note.place) {
      some(beat) => expect listed.text_at("items.{index}.step.beat") == "{beat}.00"
      none => expect listed.text_at("items.{index}.state") == "set_aside"
    }
  }
}

fn Model.compare(self, dance: Dance) {
  (path, draft, steps) = (dance.server.path, dance.server.draft(), @placed(dance))
  expect_steps(draft, steps)
  expect column(draft, "breaks", "at") == @breaks(dance).map(at => "{at}").join(" ")
  expect draft.json_at("hold_clashes") == clashes_json(steps)
  expect (draft.text_at("status") != "unfinished") == @is_sound(dance)
  expect json.parse(draft.body).at("music_beats").opt_float()
    == dance.music.map(beats => F64(beats))
  expect column(draft, "accents", "state") == accent_states(dance.accents, steps).join(" ")

  aside = dance.notes.filter(note => beat_of(steps, note.place) is none)
  expect draft.json_at("set_aside_feedback") == json.encode(aside.map(note => note.id))
  expect_feedback(@coach.get("{path}/feedback"), dance.notes, steps)

  for index, version in dance.versions {
    expect @coach.get("{path}/versions/{index + 1}").body == version.body
  }

  latest = dance.versions.last() else panic("each program begins approved")
  told = dance.skaters[0].client.get("{path}/changes")
  for partner, name in partners {
    expect_changes(draft, "since_approval.{name}", partner, latest.steps, steps)
    known = if dance.learned[partner] is some(number) {
      dance.versions[number - 1].steps
    } else {
      []
    }

    expect_changes(told, name, partner, known, latest.steps)
  }

  lost = accent_states(latest.accents, latest.steps).filter(state => state != "on_its_step")
  expect column(told, "lost_accents", "state") == lost.join(" ")

  shown = dance.notes.filter(
    note => note.approvals < dance.versions.size or beat_of(latest.steps, note.place) is not none
  )
  expect_feedback(dance.skaters[1].client.get("{path}/feedback"), shown, latest.steps)
}

fn shorthand(steps: [Step]) -> Text {
  steps
    .map(step => {
      id = if step.id is some(known) { "{known}=" } else { "" }
      start = "{if step.starts_left { "L" } else { "R" }}{["q", "", "k"][step.hold + 1]}"
      "{id}{start}>{if step.ends_left { "L" } else { "R" }}:{step.beats}:{name_of(step)}"
    })
    .join(" ")
}

fn Phrase.json(self, fields: Str) -> Text {
  phrase_json(fields, shorthand(@parts[0]), shorthand(@parts[1]))
}

fn Phrase.note_ids(edit self, reply: Reply) {
  @id = reply.int_at("id")
  for partner, name in partners {
    for at in 0..@parts[partner].size {
      edit step = @parts[partner][at]
      id = reply.int_at("{name}.{at}.id")
      expect step.id is none or step.id == id
      step.id = id
    }
  }
}

type Pick = Int where 0 <= it <= 5  // It's taken modulo the number of choices.
type Edit = mirror | rename | drop_first(Pick) | add_last(Pick) | lengthen(Pick) | change_hold(Pick)

type Action =
  | splice(at: Pick, removes: Bool, phrase: Pick?, is_mirrored: Bool)
  | swap(at: Pick)
  | move(at: Pick, to: Pick, turns: Bool)
  | rewrite(phrase: Pick, change: Edit)
  | rewrite_briefly(phrase: Pick, change: Edit)
  | comment(partner: Pick, step: Pick)
  | accent(partner: Pick, step: Pick)
  | music(length: Pick?)
  | approve
  | learn(partner: Pick, version: Pick)
  | take_over(partner: Pick)
  | crash

// A brief edit leaves out each partner whose steps it doesn't change.
fn Model.rewrite(edit self, index: Int, change: Edit, is_brief: Bool = false) {
  before = @phrases[index].parts
  edit phrase = @phrases[index]
  path = "/phrases/{phrase.id}"
  var fields = "\"revision\":{@coach.get(path).int_at("revision")}"
  match change {
    :mirror => {
      phrase.parts = phrase.parts.map(part => part.map(flipped))
      expect @coach.post("{path}/mirror", "\{{fields}}").status() == 200
      return
    }
    :rename => fields += `,"name":"b"`
    :drop_first(who) => if phrase.parts[who % 2].size > 1 { _ = phrase.parts[who % 2].remove(0) }
    :add_last(who) => {
      edit part = phrase.parts[who % 2]
      is_left = part[part.size - 1].ends_left
      part.push(Step { id: none, starts_left: is_left, ends_left: not is_left, beats: 1 })
    }
    :lengthen(who) => phrase.parts[who % 2][0].beats += 1
    :change_hold(who) => {
      edit first = phrase.parts[who % 2][0]
      first.hold = if first.hold == 0 { 1 } else { 0 }
    }
  }

  for partner, name in partners {
    if is_brief and phrase.parts[partner] == before[partner] { continue }
    fields += ",\"{name}\":{steps_json(shorthand(phrase.parts[partner]))}"
  }

  reply = @coach.put(path, "\{{fields}}")
  expect reply.status() == 200
  phrase.note_ids(reply)
}

fn Model.sent(self, use: Use) -> Int {
  @phrases[use.phrase].id * if use.is_mirrored { -1 } else { 1 }
}

fn Model.act(edit self, which: Int, action: Action) {
  var dance = @dances[which]
  match action {
    :splice(pick, removes, phrase, is_mirrored) => {
      at = pick % (dance.uses.size + 1)
      removed = if removes and at < dance.uses.size { some(dance.uses.remove(at)) } else { none }
      var inserted = List<Int>()
      if phrase is some(chosen) {
        @tags += 1
        var use = Use { tag: @tags, phrase: chosen % 2, is_mirrored }
        if removed is some(was) and was.phrase == use.phrase { use.tag = was.tag }
        dance.uses.insert(at, use)
        inserted.push(@sent(use))
      }

      expect dance.server.splice(at, if removed is none { 0 } else { 1 }, inserted).status() == 200
    }
    :swap(at) => if at + 1 < dance.uses.size
        and dance.uses[at].phrase != dance.uses[at + 1].phrase {
      dance.uses.swap(at, at + 1)
      expect dance.server.splice(at, 2, dance.uses[at..at + 2].map(use => @sent(use))).status()
        == 200
    }
    :move(pick, destination, turns) => if not dance.uses.is_empty() {
      (at, to) = (pick % dance.uses.size, destination % dance.uses.size)
      tags = dance.uses.map(use => use.tag)
      var moved = dance.uses.remove(at)
      if turns { moved.is_mirrored = not moved.is_mirrored }
      dance.uses.insert(to, moved)

      passage = dance.uses[min(at, to)..max(at, to) + 1]
      (sent, from) = (passage.map(use => @sent(use)), passage.map(use => tags.find(use.tag)))
      expect dance.server.splice(min(at, to), passage.size, sent, from).status() == 200
    }
    :rewrite(phrase, change) => @rewrite(phrase % 2, change)
    :rewrite_briefly(phrase, change) => @rewrite(phrase % 2, change, is_brief: true)
    :comment(who, pick) => if @pick_step(dance, who % 2, pick) is some((placed, step_id)) {
      id = dance.server.comment(@coach, partners[who % 2], step_id).int_at("id")
      dance.notes.push(Note { id, place: placed.place, approvals: dance.versions.size })
    }
    :accent(who, pick) => if @pick_step(dance, who % 2, pick) is some((placed, server_id)) {
      dance.accents.push(Accent { place: placed.place, beat: placed.beat, server_id })
      marks = dance.accents.map(each => (partners[each.place.partner], each.beat, each.server_id))
      expect dance.server.set_mixed_accents(marks).status() == 200
    }
    :music(length) => {
      dance.music = length.map(pick => 2 + 2 * pick)
      expect dance.server.set_music(json.encode(dance.music)).status() == 200
    }
    :approve => if dance.server.draft().text_at("status") != "approved" {
      expect dance.server.approve().status() == if @is_sound(dance) { 201 } else { 409 }
      if @is_sound(dance) {
        shown = @coach.get("{dance.server.path}/versions/{dance.versions.size + 1}")
        expect_steps(shown, @placed(dance))
        dance.versions.push(Version {
          body: shown.body,
          steps: @placed(dance),
          accents: dance.accents,
        })
      }
    }
    :learn(who, pick) => {
      version = dance.versions.size - pick % dance.versions.size
      expect dance.server.learn(dance.skaters[who % 2], version).status() == 204
      dance.learned[who % 2] = version
    }
    :take_over(who) => {
      dance.skaters[who % 2] = add_skater(@coach, "newcomer")
      dance.learned[who % 2] = none
      expect dance.server.set_skaters(dance.skaters[0].id, dance.skaters[1].id).status() == 200
    }
    :crash => {
      kill()
      start([])
    }
  }

  @dances[which] = dance
}

// Returns one of that partner's steps, and the server's id for it.
fn Model.pick_step(self, dance: Dance, partner: Int, pick: Int) -> (Placed, Int)? {
  own = @placed(dance).filter(each => each.place.partner == partner)
  if own.is_empty() { return none }
  at = pick % own.size
  (own[at], dance.server.draft().int_at("steps.{partners[partner]}.{at}.id"))
}

// Two programs share two phrases and a couple. They begin approved and learned, with an accent for
// each partner and feedback on half their steps.
fn new_model() -> Model {
  coach = add_coach("ann")
  out = Step { id: none, starts_left: true, ends_left: false, beats: 1 }
  var phrases = [0, 1].map(_ => Phrase {
    id: 0,
    parts: [[out, flipped(out)], [Step { ..out, ends_left: true, beats: 2 }]],
  })

  for edit phrase in phrases {
    phrase.note_ids(coach.post("/phrases", phrase.json(`"name":"a"`)))
  }

  skaters = ["scott", "tess"].map(name => add_skater(coach, name))
  var model = Model {
    coach,
    phrases,
    dances: [0, 1].map(_ => Dance { server: add_program(coach, []), skaters }),
  }

  for which in 0..2 {
    for phrase in [0, which] { model.act(which, :splice(0, false, phrase, false)) }
    for step in 0..3 { model.act(which, :comment(step, step + which)) }
    for who in 0..2 { model.act(which, :accent(who, 1)) }
    _ = model.dances[which].server.set_skaters(skaters[0].id, skaters[1].id)
    model.act(which, :approve)
    for who in 0..2 { model.act(which, :learn(who, 0)) }
  }

  model
}

type Actions = List<(Bool, Action)> where it.size <= 12

fn play(actions: [(Bool, Action)]) -> Model {
  var model = new_model()
  for (is_second, action) in actions {
    model.act(if is_second { 1 } else { 0 }, action)
    for dance in model.dances { model.compare(dance) }
  }

  model
}

test "the server agrees with a plain model" (actions: Actions) {
  set_time_limit(5m)
  with_server(() => { _ = play(actions) })
}

// Generated actions seldom leave a draft that can be approved several times over.
test "the server agrees with the model through a season of approvals" {
  season: List<Action> = [
    :splice(0, false, 1, false),
    :comment(1, 0),
    :accent(1, 2),
    :approve,
    :learn(1, 0),
    :rewrite(0, :lengthen(0)),
    :rewrite(0, :add_last(1)),
    :rewrite(0, :add_last(0)),
    :rewrite(0, :add_last(1)),
    :comment(1, 2),
    :approve,
    :take_over(1),
    :learn(0, 1),
    :splice(1, true, none, false),
    :approve,
    :rewrite(0, :change_hold(1)),
    :approve,
    :rewrite(0, :mirror),
    :crash,
  ]

  with_server(() => {
    expect play(season.map(action => (true, action))).dances[1].versions.size == 4
  })
}

// The first program has one phrase twice, with feedback and accents on each partner's steps.
test "the server agrees with the model as uses of one phrase pass each other" {
  moves: List<Action> = [
    :move(0, 1, false),
    :approve,
    :splice(1, false, 0, true),
    :comment(1, 1),
    :move(2, 0, true),
    :rewrite(0, :add_last(0)),
    :move(1, 2, false),
  ]

  with_server(() => { _ = play(moves.map(action => (false, action))) })
}

// The first program takes 4 beats, and each phrase 2.
test "the server agrees with the model as a draft meets and misses its music" {
  changes: List<Action> = [
    :music(2),
    :approve,
    :splice(0, false, 1, false),
    :accent(1, 0),
    :approve,
    :rewrite(1, :lengthen(0)),
    :rewrite(1, :lengthen(1)),
    :crash,
    :approve,
    :music(none),
    :approve,
  ]

  with_server(() => {
    expect play(changes.map(action => (false, action))).dances[0].versions.size == 3
  })
}

// The first program has one phrase twice, and this turns one of those uses round.
test "the server agrees with the model as edits leave out either partner, or both" {
  edits: List<Action> = [
    :splice(1, true, 0, true),
    :rewrite_briefly(0, :rename),
    :rewrite_briefly(0, :add_last(0)),
    :rewrite_briefly(0, :lengthen(1)),
    :rewrite_briefly(0, :drop_first(0)),
  ]

  with_server(() => { _ = play(edits.map(action => (false, action))) })
}
