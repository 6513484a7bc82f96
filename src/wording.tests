// Names and reasons, on each route that takes one.
import keys
import server/scenarios
import ./scenes {
  blames, hand_time, legal_jump, rows_of, steps_of, try_add_jump, try_correct, try_enter,
  try_invite, try_restore, try_withdraw, with_meet,
}

with scenarios
with Keys, keys.KeyChecks = scenes.fake_keys()

test "a name or a reason that can't be seen, or has a NUL, is refused by its field" {
  with_meet(meet => {
    for athlete in ["\u{200b} \u{feff}", "A\u{0}"] {
      expect blames(try_enter(meet.ann, meet.jump, legal_jump, athlete), "athlete")
    }

    expect blames(try_add_jump(meet.rita, "\u{2060}"), "name")
    invitation = try_invite(meet.rita, "\u{2060}", "official")
    expect blames(invitation, "name") and invitation.text_at("code") == "bad_name"

    expect try_enter(meet.ann, meet.jump, legal_jump, "Ada\u{200b}").status() == 201
    expect meet.ann.get("/marks/1").text_at("athlete") == "Ada\u{200b}"
    expect blames(try_correct(meet.rita, 1, 1, meet.jump, legal_jump, "\u{1}"), "reason")
    expect blames(try_withdraw(meet.rita, 1, 1, "\u{1}"), "reason")
    expect rows_of(meet.ann, "/history.csv", "step") == ["1"]
  })
}

test "a name that's refused is told which rule it broke" {
  with_meet(meet => {
    (ann, rita, jump) = (meet.ann, meet.rita, meet.jump)
    (wrong_size, illegible) =
      ("must have 1 to 200 characters", "must have a visible character, and no NUL")
    for (reply, field, rule) in [
      (try_enter(ann, jump, legal_jump, " "), "athlete", wrong_size),
      (try_enter(ann, jump, legal_jump, "a".repeat(201)), "athlete", wrong_size),
      (try_enter(ann, jump, legal_jump, "\u{200b}"), "athlete", illegible),
      (try_add_jump(rita, " "), "name", illegible),
      (try_add_jump(rita, "a".repeat(201)), "name", wrong_size),
    ] {
      expect blames(reply, field) and reply.text_at("error") == "{field}: {rule}"
    }
  })
}

test "an athlete who can't be seen is refused after an unknown event, and before an unsuited entry" {
  with_meet(meet => {
    expect blames(try_enter(meet.ann, 99, legal_jump, "\u{200b}"), "event_id")
    expect blames(try_enter(meet.ann, meet.jump, hand_time, "\u{200b}"), "athlete")
  })
}

// ## Drawn text

// These are written out from Unicode's lists, so they share no table with the server.
table Kind  | characters: Str {
  space     | " \t\n\u{85}\u{a0}\u{1680}\u{2003}\u{2028}\u{202f}\u{3000}"
  control   | "\u{1}\u{8}\u{1b}\u{1f}\u{7f}\u{80}\u{9f}"
  ignorable | "\u{ad}\u{34f}\u{115f}\u{180e}\u{200b}\u{202e}\u{2060}\u{3164}\u{fe0f}\u{feff}\u{e0fff}"
  nul       | "\u{0}"
  visible   | "A-é李🏁\u{301}\u{600}\u{2800}\u{e000}\u{fffd}"
}

data Piece { kind: Kind, position: u8 }
type Pieces = List<Piece> where it.size <= 4

fn Piece.text(self) -> Text {
  characters = @kind.characters.char_list()
  "{characters[Int(@position) % characters.size]}"
}

fn expect_judged_rightly(pieces: [Piece]) {
  text = pieces.map(piece => piece.text()).join("")
  is_legible =
    pieces.any(piece => piece.kind == :visible) and not pieces.any(piece => piece.kind == :nul)
  with_meet(meet => {
    (rita, jump) = (meet.rita, meet.jump)
    for _ in 1..=2 { _ = try_enter(rita, jump, legal_jump) }
    _ = try_withdraw(rita, 2)
    replies = [
      ("athlete", try_correct(rita, 1, 1, jump, legal_jump, athlete: text)),
      ("reason", try_correct(rita, 1, if is_legible { 2 } else { 1 }, jump, legal_jump, text)),
      ("reason", try_withdraw(rita, 1, if is_legible { 3 } else { 1 }, text)),
      ("reason", try_restore(rita, 2, 1, text)),
      ("athlete", try_enter(rita, jump, legal_jump, text)),
      ("name", try_add_jump(rita, text)),
    ]
    if is_legible {
      for (_, reply) in replies { expect reply.status() < 300 }
      expect steps_of(rita, 1, "athlete reason")[1..]
        == ["{text}|A slip", "Ada|{text}", "Ada|{text}"]
      expect steps_of(rita, 2, "reason")[2] == text and steps_of(rita, 3, "athlete") == [text]
      expect rita.get("/events").text_at("items.1.name") == text
    } else {
      for (field, reply) in replies { expect blames(reply, field) }
      expect blames(try_invite(rita, text, "official"), "name")
      expect rows_of(rita, "/history.csv", "step").size == 3
    }
  })
}

test "each route takes just the text that has a visible character and no NUL, and keeps it" (
  pieces: Pieces,
) {
  expect_judged_rightly(pieces)
}

test "a character by itself is taken just if it's visible" {
  kind = each(Kind.all)
  expect_judged_rightly([Piece { kind, position: u8(each(0..kind.characters.char_count())) }])
}
