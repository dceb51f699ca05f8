// Phrases go by their letters here, and a ' marks a mirrored use.
import json
import keys
import server/scenarios { Reply, TestClient }
import ./clients {
  Program, add_coach, add_program, column, copy_phrase, edit_phrase, fake_keys, phrase_json,
  with_server,
}
import ./couples { add_couple }

with scenarios
with Keys, keys.KeyChecks = fake_keys()

data Library { coach: TestClient, ids: Map<Text, Int> = Map() }

fn Library.add(edit self, letter: Str, is_link: Bool, lead: Str, follow: Str? = none) {
  body = phrase_json("\"name\":\"{letter}\",\"is_link\":{is_link}", lead, follow else lead)
  @ids[letter] = @coach.post("/phrases", body).int_at("id")
}

fn new_library() -> Library {
  var library = Library { coach: add_coach("ann") }
  library.add("S", true, "Lh>Rh:1")
  library.add("T", true, "Lh>Rh:2")
  library.add("M", true, "Rh>lh:1")
  library.add("A", false, "Lh>Lh:8")
  library.add("X", false, "Lh>Rh:6")
  library.add("Y", false, "Lh>Lh:6")
  library.add("K", false, "lh>lh:4")
  library
}

fn Library.phrases(self, letters: Str) -> List<Int> {
  letters.words().map(word => @ids[word[..1]] * if word.ends_with("'") { -1 } else { 1 })
}

fn Library.program(self, letters: Str) -> Program { add_program(@coach, @phrases(letters)) }

fn Library.usual_program(self) -> Program {
  program = @program("A A A")
  expect program.set_accents([(17, 3)]).status() == 200
  program
}

// `beats` has any other members of the request.
fn ask_for(program: Program, splice: Str, beats: Str = "") -> Reply {
  body = if beats.is_empty() { copy splice } else { "\{{beats},{splice[1..]}" }
  program.coach.post("{program.path}/splices/fits", body)
}

fn Library.ask(
  self,
  program: Program,
  at: Int,
  remove: Int,
  insert: Str,
  beats: Str = "",
) -> Reply {
  ask_for(program, program.splice_json(at, remove, @phrases(insert)), beats)
}

// Each fit's phrases, with the number of any section that one is `from`.
fn Library.shown(self, reply: Reply) -> List<Text> {
  json.parse(reply.body).at("fits").items().map(fit => {
    fit
      .at("splice")
      .at("insert")
      .items()
      .map(use => {
        letter = @ids.keys()[@ids.values().find(use.at("phrase_id").int()) else panic("it's known")]
        from = use.at("from").opt_int().map(section => "{section}") else ""
        "{letter}{if use.at("is_mirrored").bool() { "'" } else { "" }}{from}"
      })
      .join(" ")
  })
}

fn to_fill(reply: Reply) -> Text {
  "{reply.text_at("beats_to_fill.lead")} {reply.text_at("beats_to_fill.follow")}"
}

fn send_fit(program: Program, reply: Reply, at: Int) -> Reply {
  program.coach.post("{program.path}/splices", reply.json_at("fits.{at}.splice"))
}

test "a fit makes up the beats that a phrase leaves, and can be sent as it is" {
  with_server(() => {
    var library = new_library()
    program = library.usual_program()
    before = program.draft()
    found = library.ask(program, 1, 1, "X")
    expect to_fill(found) == "2.00 2.00" and library.shown(found) == ["X T'"]
    expect column(found, "fits", "lost_accents") == "0" and program.draft().body == before.body

    sent = send_fit(program, found, 0)
    expect sent.text_at("status") == "ready"
    expect sent.text_at("sections.3.starts_on.lead") == "17.00"

    library.add("N", false, "Lh>Lh:9")
    overrun = library.ask(library.usual_program(), 1, 1, "N")
    expect to_fill(overrun) == "-1.00 -1.00" and library.shown(overrun) == []
  })
}

test "links go after a phrase or before it, unless its beat decides" {
  with_server(() => {
    library = new_library()
    program = library.usual_program()
    expect library.shown(library.ask(program, 1, 1, "Y")) == ["Y S S'", "S S' Y"]
    expect library.shown(library.ask(program, 1, 1, "Y", `"start_on":11`)) == ["S S' Y"]
    expect library.shown(library.ask(program, 1, 1, "Y", `"start_on":10`)) == []
  })
}

test "a fit keeps a phrase's `from`, and counts the accents that it would lose" {
  chosen = each(0, 1)
  with_server(() => {
    library = new_library()
    program = library.program("A Y A")
    _ = (program.set_accents([(9, 2)]), program.comment(program.coach, "lead", 2))
    found = ask_for(program, program.splice_json(1, 1, library.phrases("Y"), [1]), `"resume_on":17`)
    expect library.shown(found) == ["Y1 S S'", "S S' Y1"]
    expect column(found, "fits", "lost_accents") == "0 1"
    expect send_fit(program, found, chosen).status() == 200
    expect column(program.coach.get("{program.path}/feedback"), "items", "state") == "attached"
  })
}

test "without `from`, a link can take an accent from the phrase that it's put in front of" {
  with_server(() => {
    var library = Library { coach: add_coach("ann") }
    library.add("S", true, "Lh>Lh:2")
    (program, beats) = (library.program("S"), `"start_on":3,"resume_on":5`)
    _ = program.set_accents([(3, 1)])

    unnamed = library.ask(program, 0, 1, "S", beats)
    expect library.shown(unnamed) == ["S S"] and column(unnamed, "fits", "lost_accents") == "1"
    kept = ask_for(program, program.splice_json(0, 1, library.phrases("S"), [0]), beats)
    expect library.shown(kept) == ["S S0"] and column(kept, "fits", "lost_accents") == "0"
  })
}

test "up to three links mend a break, with nothing else inserted" {
  with_server(() => {
    library = new_library()
    program = library.program("A K")
    in_no_time = library.ask(program, 1, 0, "")
    expect to_fill(in_no_time) == "0.00 0.00" and library.shown(in_no_time) == []
    expect library.shown(library.ask(program, 1, 0, "", `"resume_on":11`)) == ["S M"]
    expect library.shown(library.ask(program, 1, 0, "", `"resume_on":12`)) == ["T M"]
    expect library.shown(library.ask(program, 1, 0, "", `"resume_on":13`)) == []
    expect library.ask(program, 1, 0, "", `"start_on":9`).status() == 400
  })
}

test "the first five fits are listed in order, and a phrase may need no link" {
  with_server(() => {
    var library = new_library()
    library.add("G", true, "Lh>Lh:2")
    library.add("Z", false, "Lh>Lh:4")
    program = library.usual_program()
    expect library.shown(library.ask(program, 1, 1, "Z"))
      == ["Z T T'", "Z G G", "G Z G", "T T' Z", "G G Z"]
    expect library.shown(library.ask(program, 1, 1, "A")) == ["A"]
  })
}

test "each partner has their own beats to fill" {
  with_server(() => {
    var library = new_library()
    library.add("U", false, "Lh>Lh:6", "Lh>Lh:7")
    program = library.usual_program()
    uneven = library.ask(program, 1, 1, "U")
    expect to_fill(uneven) == "2.00 1.00" and library.shown(uneven) == []

    library.add("V", true, "Lh>Lh:2", "Lh>Lh:1")
    expect library.shown(library.ask(program, 1, 1, "U")) == ["U V", "V U"]
  })
}

test "a fit that would be ambiguous or too long is left out" {
  with_server(() => {
    library = new_library()
    program = library.program("A S S' A")
    expect library.shown(library.ask(program, 1, 2, "")) == ["S S'"]
    expect library.shown(library.ask(program, 1, 2, "", `"resume_on":13`)) == ["T T'"]
    expect library.shown(library.ask(program, 1, 2, "", `"resume_on":12`)) == []
    expect library.shown(library.ask(library.program("A ".repeat(199)), 1, 1, "X")) == ["X T'"]
    expect library.shown(library.ask(library.program("A ".repeat(200)), 1, 1, "X")) == []
  })
}

test "a search is refused just as its preview is" {
  with_server(() => {
    library = new_library()
    (program, x) = (library.program("A ".repeat(200)), library.phrases("X"))
    for (body, status) in [
      (Text(`{"revision":1,"at":1}`), 409),
      (program.splice_json(1, 1, x, [0]), 400),
      (program.splice_json(200, 1, []), 400),
      (program.splice_json(1, 1, [999]), 404),
      (program.splice_json(1, 2, library.phrases("A")), 409),
      (program.splice_json(1, 0, x), 409),
      (program.splice_json(1, 0, List.filled(201, x[0])), 400),
      (Text(`{"revision":2,"at":-1}`), 400),
      (Text(`{"revision":2}`), 400),
      (Text(`{"revision":2,"at":1,"beats":4}`), 400),
    ] {
      preview = program.coach.post("{program.path}/splices/preview", body)
      for refused in [ask_for(program, body), ask_for(program, body, `"start_on":9`)] {
        expect refused.status() == status and refused.body == preview.body
      }
    }

    expect ask_for(program, `{"revision":1,"at":1}`).text_at("code") == "stale_revision"
    expect ask_for(program, program.splice_json(1, 1, x, [0])).text_at("code") == "bad_from"
    for beats in [`"start_on":0.99`, `"resume_on":0`, `"start_on":9.001`, `"resume_on":17.001`] {
      expect library.ask(program, 1, 1, "X", beats).status() == 400
    }

    skater = add_couple(program).follow.client
    expect skater.post("{program.path}/splices/fits", program.splice_json(1, 1, x)).status() == 403
  })
}

test "after an edit that misses the music, links at the end make up its length" {
  with_server(() => {
    library = new_library()
    program = library.usual_program()
    expect program.set_music("24").status() == 200 and program.approve().status() == 201

    ann = library.coach
    expect edit_phrase(ann, library.ids["A"], "#0=Lh>Lh:7").status() == 200
    expect program.draft().text_at("status") == "unfinished"
    expect ann.get("{program.path}/versions/1").text_at("beats") == "24.00"

    at_end = library.ask(program, 3, 0, "")
    expect to_fill(at_end) == "3.00 3.00"
    expect library.shown(at_end) == ["S T'", "T S'", "T M", "S S' S", "S S' M'"]
    expect column(at_end, "fits", "lost_accents") == "1 1 1 1 1"

    earlier = library.ask(program, 2, 0, "", `"resume_on":17`)
    expect library.shown(earlier) == ["S S'"] and column(earlier, "fits", "lost_accents") == "0"
    expect send_fit(program, at_end, 0).text_at("status") == "ready"
  })
}

// [G, G, C] can become [C, C, C], but not [C, C] and another copy. That's only found by trying it.
test "a search that tries too many ambiguous splices is refused, though it has found a fit" {
  is_too_large = each(false, true)
  with_server(() => {
    var library = Library { coach: add_coach("ann") }
    library.add("G", false, "Bh>Bh:1")
    ann = library.coach
    link = copy_phrase(ann, library.ids["G"])
    _ = edit_phrase(ann, link, "#0=Bh>Bh:1", fields: `"is_link":true`)
    library.ids["C"] = link
    library.ids["D"] = copy_phrase(ann, link)
    for _ in 0..if is_too_large { 100 } else { 90 } { _ = copy_phrase(ann, link) }

    found = library.ask(library.program("G G C"), 0, 3, "")
    if is_too_large {
      expect found.status() == 409 and found.text_at("code") == "search_too_large"
    } else {
      expect found.int_at("fits.size") == 5
      expect found.int_at("fits.1.splice.insert.1.phrase_id") == library.ids["D"]
    }
  })
}
