// Runs generated changes on the server and on a plain model, which calls none of the server's code.
// In the model a program only lists its phrases, and their steps are looked up when they're needed.
import json
import keys
import server/scenarios { Reply, TestClient, kill, start }
import ./clients { Program, add_coach, add_program, column, fake_keys, phrase_json, with_server }

with scenarios
with Keys, keys.KeyChecks = fake_keys()

const partners: [Str] = ["lead", "follow"]

// `id` is the server's, and none until the step has been sent.
data Step { id: Int?, starts_left: Bool, ends_left: Bool, beats: Int }
data Phrase { id: Int, parts: List<List<Step>> }

// `tag` tells the uses of a phrase apart.
data Use { tag: Int, phrase: Int, is_mirrored: Bool }
data Note { partner: Int, tag: Int, step_id: Int? }

data Dance {
  server: Program,
  uses: List<Use> = [],
  notes: List<Note> = [],
  versions: List<Text> = [],
}

data Model { coach: TestClient, phrases: List<Phrase>, dances: List<Dance>, tags: Int = 0 }

fn flipped(step: Step) -> Step {
  Step { ..step, starts_left: not step.starts_left, ends_left: not step.ends_left }
}

// One partner's steps, each with the tag of its use.
fn Model.steps(self, dance: Dance, partner: Int) -> List<(Int, Step)> {
  dance.uses.flat_map(use => @phrases[use.phrase].parts[partner].map(step => {
    (use.tag, if use.is_mirrored { flipped(step) } else { step })
  }))
}

fn Model.breaks(self, dance: Dance) -> List<Int> {
  var found = List<Int>()
  for partner in 0..2 {
    steps = @steps(dance, partner)
    for at in 1..steps.size {
      if steps[at].1.starts_left == steps[at - 1].1.ends_left { continue }
      found.push_unique(
        dance.uses.find_where(use => use.tag == steps[at].0) else panic("it's used")
      )
    }
  }

  found.sorted()
}

fn Model.is_sound(self, dance: Dance) -> Bool {
  totals = [0, 1].map(partner => @steps(dance, partner).sum(each => each.1.beats))
  totals[0] > 0 and totals[0] == totals[1] and @breaks(dance).is_empty()
}

fn Model.compare(self, dance: Dance) {
  draft = dance.server.draft()
  for partner, name in partners {
    steps = @steps(dance, partner).map(each => each.1)
    expect column(draft, "steps.{name}", "move.beats")
      == steps.map(step => "{step.beats}.00").join(" ")
    expect column(draft, "steps.{name}", "move.end.foot")
      == steps.map(step => if step.ends_left { "left" } else { "right" }).join(" ")
  }

  expect column(draft, "breaks", "at") == @breaks(dance).map(at => "{at}").join(" ")
  expect (draft.text_at("status") != "unfinished") == @is_sound(dance)

  listed = @coach.get("{dance.server.path}/feedback")
  expect listed.int_at("items.size") == dance.notes.size
  for index, note in dance.notes {
    steps = @steps(dance, note.partner)
    match steps.find_where(((tag, step)) => tag == note.tag and step.id == note.step_id) {
      some(at) => expect listed.text_at("items.{index}.step.beat")
        == "{1 + steps[..at].sum(each => each.1.beats)}.00"
      none => expect listed.text_at("items.{index}.state") == "set_aside"
    }
  }

  for index, body in dance.versions {
    expect @coach.get("{dance.server.path}/versions/{index + 1}").body == body
  }
}

fn shorthand(steps: [Step]) -> Text {
  steps
    .map(step => {
      id = if step.id is some(known) { "{known}=" } else { "" }
      "{id}{if step.starts_left { "L" } else { "R" }}>{if step.ends_left { "L" } else { "R" }}:{step.beats}"
    })
    .join(" ")
}

fn Phrase.json(self, fields: Str) -> Text {
  phrase_json(fields, shorthand(@parts[0]), shorthand(@parts[1]))
}

fn Phrase.note_ids(edit self, reply: Reply) {
  @id = reply.int_at("id")
  for partner, name in partners {
    for at in 0..@parts[partner].size { @parts[partner][at].id = reply.int_at("{name}.{at}.id") }
  }
}

type Pick = Int where 0 <= it <= 5  // It's taken modulo the number of choices.
type Edit = mirror | drop_first(Pick) | add_last(Pick) | lengthen(Pick)

type Action =
  | splice(at: Pick, removes: Bool, phrase: Pick?, is_mirrored: Bool)
  | swap(at: Pick)
  | rewrite(phrase: Pick, change: Edit)
  | comment(partner: Pick, step: Pick)
  | approve
  | crash

fn Model.rewrite(edit self, index: Int, change: Edit) {
  edit phrase = @phrases[index]
  path = "/phrases/{phrase.id}"
  revision = "\"revision\":{@coach.get(path).int_at("revision")}"
  match change {
    :mirror => {
      phrase.parts = phrase.parts.map(part => part.map(flipped))
      expect @coach.post("{path}/mirror", "\{{revision}}").status() == 200
      return
    }
    :drop_first(who) => if phrase.parts[who % 2].size > 1 { _ = phrase.parts[who % 2].remove(0) }
    :add_last(who) => {
      edit part = phrase.parts[who % 2]
      is_left = part[part.size - 1].ends_left
      part.push(Step { id: none, starts_left: is_left, ends_left: not is_left, beats: 1 })
    }
    :lengthen(who) => phrase.parts[who % 2][0].beats += 1
  }

  phrase.note_ids(@coach.put(path, phrase.json(revision)))
}

fn Model.sent(self, use: Use) -> Int {
  @phrases[use.phrase].id * if use.is_mirrored { -1 } else { 1 }
}

fn Model.act(edit self, which: Int, action: Action) {
  var dance = @dances[which]
  match action {
    :splice(pick, removes, phrase, is_mirrored) => {
      at = pick % (dance.uses.size + 1)
      removed = if removes and at < dance.uses.size { some(dance.uses.remove(at)) } else { none }
      var inserted = List<Int>()
      if phrase is some(chosen) {
        @tags += 1
        var use = Use { tag: @tags, phrase: chosen % 2, is_mirrored }
        if removed is some(was) and was.phrase == use.phrase { use.tag = was.tag }
        dance.uses.insert(at, use)
        inserted.push(@sent(use))
      }

      expect dance.server.splice(at, if removed is none { 0 } else { 1 }, inserted).status() == 200
    }
    :swap(at) => if at + 1 < dance.uses.size
        and dance.uses[at].phrase != dance.uses[at + 1].phrase {
      dance.uses.swap(at, at + 1)
      expect dance.server.splice(at, 2, dance.uses[at..at + 2].map(use => @sent(use))).status()
        == 200
    }
    :rewrite(phrase, change) => @rewrite(phrase % 2, change)
    :comment(who, pick) => @comment(edit dance, who % 2, pick)
    :approve => if dance.server.draft().text_at("status") != "approved" {
      expect dance.server.approve().status() == if @is_sound(dance) { 201 } else { 409 }
      if @is_sound(dance) {
        dance.versions.push(
          @coach.get("{dance.server.path}/versions/{dance.versions.size + 1}").body
        )
      }
    }
    :crash => {
      kill()
      start([])
    }
  }

  @dances[which] = dance
}

fn Model.comment(self, edit dance: Dance, partner: Int, pick: Int) {
  steps = @steps(dance, partner)
  if steps.is_empty() { return }
  at = pick % steps.size
  id = dance.server.draft().int_at("steps.{partners[partner]}.{at}.id")
  expect dance.server.comment(@coach, partners[partner], id).status() == 201
  dance.notes.push(Note { partner, tag: steps[at].0, step_id: steps[at].1.id })
}

// Two programs share two phrases, and begin approved and with feedback on half their steps.
fn new_model() -> Model {
  coach = add_coach("ann")
  out = Step { id: none, starts_left: true, ends_left: false, beats: 1 }
  var phrases = [0, 1].map(_ => Phrase {
    id: 0,
    parts: [[out, flipped(out)], [Step { ..out, ends_left: true, beats: 2 }]],
  })

  for edit phrase in phrases {
    phrase.note_ids(coach.post("/phrases", phrase.json(`"name":"a"`)))
  }

  var model = Model {
    coach,
    phrases,
    dances: [0, 1].map(_ => Dance { server: add_program(coach, []) }),
  }

  for which in 0..2 {
    for phrase in [0, which] { model.act(which, :splice(0, false, phrase, false)) }
    for step in 0..3 { model.act(which, :comment(step, step + which)) }
    model.act(which, :approve)
  }

  model
}

type Actions = List<(Bool, Action)> where it.size <= 12

test "the server agrees with a plain model" (actions: Actions) {
  set_time_limit(5m)
  with_server(() => {
    var model = new_model()
    for (is_second, action) in actions {
      model.act(if is_second { 1 } else { 0 }, action)
      for dance in model.dances { model.compare(dance) }
    }
  })
}
