// How each move and each reply is meant to look, so that none can be drawn as a different one.
import icons
import ../rules/mood { Feeling, Felt }
import ../rules/moves { Errand, Frame, Move, Reply }
import ../rules/parts { Part }
import ../rules/samples { booklet_with }
import ../rules/script { every_move }
import ../rules/teamwork { Job, Outcome }
import ../rules/wardrobe { Wardrobe, Way }
import ./poses { Pose }
import ./scene { icon_for }
import ./staging { Actor, Sign, tableau_of }

fn look_of(actor: Actor) -> Text {
  var look = "{actor.pose.name} {actor.spot.name}"
  match actor.thought {
    some(:sign(sign)) => look.add(", {sign.name}")
    some(:way(part, choice)) => look.add(", {part.name} {choice.letter}")
    none => {}
  }

  if actor.face is some(face) { look.add(", {face.name}") }
  if actor.has_back_turned { look.add(", turned away") }
  look
}

// How you and Robin look, with the base next, in a booklet that prints every part as A.
fn looks(yours: Move, theirs: Reply, outcome: Outcome = :nothing) -> (Text, Text) {
  tableau = tableau_of(Frame { yours, theirs, outcome, wardrobe: Wardrobe() }, booklet_with())
  (look_of(tableau.you), look_of(tableau.partner))
}

fn letter(way: Way) -> Str {
  if way == :as_printed { "A" } else { "B" }
}

fn job_look(job: Job) -> Text {
  match job {
    :fit(:rail | :left_door | :right_door | :knobs, _) => "fixing at_wardrobe"
    :fit(part, way) if part is :base | :drawer => "stooping at_wardrobe, {part.name} {letter(way)}"
    :fit(part, way) => "fixing at_wardrobe, {part.name} {letter(way)}"
    :take_off(:base | :drawer) => "stooping at_wardrobe, undo"
    :take_off(_) => "fixing at_wardrobe, undo"
    :tape(_) => "taping at_wardrobe, tape"
    :search => "searching at_sofa, search"
  }
}

fn move_look(yours: Move, theirs: Reply) -> Text {
  match yours {
    :work(job) => job_look(job)
    :hold if theirs is :work(:fit(_, _) | :take_off(_) | :tape(_)) | :follow(_, _) =>
      "holding at_wardrobe, hand"
    :hold => "waiting well_back, hourglass"
    :point(way) => "showing apart, base {letter(way)}"
    :ask_for_page => "showing apart, page"
    :accuse => "pointing apart, finger, cross"
    :own_up => "confessing apart, sorry, glum"
    :make_tea => "offering out_of_room, turned away"
    :offer_mug => "offering apart, mug"
    :go_to_bed => "standing apart, moon, turned away"
    :show(_) => "presenting at_wardrobe, look, worried"
  }
}

fn reply_look(theirs: Reply) -> Text {
  match theirs {
    :work(job) => job_look(job)
    :follow(part, way) => job_look(:fit(part, way))
    :hold => "holding at_wardrobe, hand"
    :watch => "standing apart"
    :nod | :give_way => "standing apart, yes"
    :refuse => "folded apart, no, cross"
    :share_page => "showing apart, page, happy"
    :fold_arms | :leave(:air) => "folded apart, storm, cross, turned away"
    :glare => "akimbo apart, finger, cross"
    :look_away => "innocent apart, whistle, worried, turned away"
    :own_up => "confessing apart, sorry, glum"
    :leave(:phone) => "phoning apart, turned away"
    :leave(:tea) => "offering apart, turned away"
    :away(:phone) => "phoning out_of_room, turned away"
    :away(:tea) => "offering out_of_room, turned away"
    :away(:air) => "folded out_of_room, storm, cross, turned away"
  }
}

fn every_reply() -> List<Reply> {
  var all: List<Reply> = [
    :hold, :watch, :nod, :give_way, :refuse, :share_page, :fold_arms, :glare, :look_away, :own_up,
  ]

  for errand in Errand.all { all.extend([:leave(errand), :away(errand)]) }
  for move in every_move {
    if move is :work(job) { all.push(:work(job)) }
    if move is :work(:fit(part, way)) { all.push(:follow(part, way)) }
  }

  all
}

test "every move and every reply is drawn as itself, whatever the other person does" {
  for theirs in every_reply() {
    for yours in every_move {
      expect looks(yours, theirs) == (move_look(yours, theirs), reply_look(theirs))
    }
  }
}

test "a job that goes wrong shows on whoever was doing it" {
  (fit, holding) = (Job.fit(:top, :as_printed), "holding at_wardrobe, hand")
  puzzled = "puzzled at_wardrobe, puzzle, worried"
  expect looks(:work(fit), :hold, :snagged(:top, :you)) == (puzzled, holding)
  expect looks(:hold, :work(fit), :snagged(:top, :partner)) == (holding, puzzled)

  straining = "straining at_wardrobe, top A, worried"
  expect looks(:work(fit), :glare, :too_heavy(:top, :you)) == (straining, reply_look(:glare))
  expect looks(:make_tea, :work(fit), :too_heavy(:top, :partner))
    == (move_look(:make_tea, :work(fit)), straining)

  tugging = "straining at_wardrobe, top A, cross"
  expect looks(:work(fit), :work(fit), :tug_of_war) == (tugging, tugging)
}

test "checking a part that was fine isn't drawn as taping it" {
  expect looks(:work(:tape(:top)), :away(:phone), :found_fine(:top, :you))
    == ("inspecting at_wardrobe, fine, happy", reply_look(:away(:phone)))
}

// How Robin looks in a turn that brings out one secret for each feeling.
fn exposed_look(yours: Move, theirs: Reply, feelings: [Feeling]) -> Text {
  frame = Frame {
    yours,
    theirs,
    outcome: :nothing,
    wardrobe: Wardrobe(),
    feelings: ([Feeling.returned_tea] + feelings).map(feeling => Felt {
      feeling,
      warmth: 0,
      pride: 0,
    }),
    partner_came_back: theirs is :away(_),
    exposed: Part.all[..feelings.size],
    felt_about_news: feelings,
  }

  look_of(tableau_of(frame, booklet_with()).partner)
}

test "finding a secret and being shown one each have a drawing, with a face for how it's taken" {
  fitting = Reply.work(:fit(:back, :as_printed))
  expect exposed_look(:hold, fitting, [:shielded]) == "startled at_wardrobe, found, happy"
  expect exposed_look(:hold, fitting, [:deceived, :shielded])
    == "startled at_wardrobe, found, cross"
  expect exposed_look(:work(:take_off(:base)), :glare, [:left_out])
    == "startled apart, found, cross"
  expect exposed_look(:hold, :away(:tea), [:left_out]) == "startled in_doorway, found, cross"
  expect exposed_look(:show(:base), :watch, [:shown_up]) == "peering apart, cross"
  expect exposed_look(:show(:base), :watch, [:let_in]) == "peering apart, happy"
}

test "each sign has its own icon" {
  expect Sign.all.map(icon_for) == [
    icons.hand,
    icons.hourglass,
    icons.check,
    icons.x,
    icons.cloud_lightning,
    icons.pointer,
    icons.music,
    icons.heart_handshake,
    icons.bandage,
    icons.rotate_ccw,
    icons.sofa,
    icons.book_open,
    icons.coffee,
    icons.circle_question_mark,
    icons.moon,
    icons.thumbs_up,
    icons.eye,
    icons.circle_alert,
  ]
}

test "no two poses are the same shape, and only one has the finger out" {
  shapes = Pose.all.map(pose => (pose.lean, pose.bow, pose.near, pose.far, pose.prop))
  expect Set.of(shapes).size == Pose.all.size
  expect Pose.all.filter(pose => pose.prop == :finger) == [:pointing]
}
