// How your partner feels, and everything that can change it.

pub const highest_level = 10

pub type Level = Int where 0 <= it <= highest_level

pub data Mood { warmth: Level, pride: Level }

// What the argument was about, which is how hard the evening will be.
pub table Quarrel | label: Str            | mood: Mood {
  dishwasher      | "The dishwasher"      | Mood { warmth: 4, pride: 6 }
  christmas       | "Christmas"           | Mood { warmth: 3, pride: 7 }
  moving          | "The job in Aberdeen" | Mood { warmth: 1, pride: 8 }
}

pub table Feeling | warmth: Int | pride: Int | reason: Str {
  supported       | 1           | 0          | "you took the weight"
  trusted         | 0           | -1         | "you let them get on with it"
  waited_for      | 1           | 0          | "you waited"
  given_room      | 1           | -1         | "you didn't rub it in"
  first_tea       | 2           | -1         | "just how they like it"
  second_tea      | 1           | 0          | "a second cup"
  returned_tea    | 1           | 0          | "they made you one back"
  cooled_off      | 1           | -1         | "some fresh air"
  keepsake        | 1           | 0          | "an old ticket stub, under the sofa"
  pushed_aside    | -1          | 1          | "it was their turn"
  corrected       | -1          | 1          | "being corrected"
  second_guessed  | -1          | 1          | "you doubted their work"
  let_down        | -2          | 0          | "they see it, and blame you"
  embarrassed     | 0           | 2          | "they see it, and blame themselves"
  common_enemy    | 1           | 0          | "you can both hate the booklet"
  apologized_to   | 2           | -2         | "you owned up"
  let_off         | 1           | 2          | "you took the blame for them"
  unburdened      | 2           | -2         | "they owned up"
  cornered        | -2          | -1         | "you made them admit it"
  accused         | -2          | 1          | "you pointed the finger"
  stonewalled     | -1          | 0          | "they're still waiting"
  brushed_off     | -2          | 0          | "you covered it up in front of them"
  face_saved      | 1           | 1          | "you covered for them"
  ashamed         | -1          | 1          | "they covered it up"
  left_to_it      | -1          | 1          | "they had to sort it out"
  work_wasted     | -1          | 0          | "their good work, undone"
  humbled         | 0           | -1         | "good work undone, for their mistake"
  deceived        | -3          | 1          | "you hid it from them"
  shielded        | 2           | -1         | "you covered for them, and never said"
  left_out        | -1          | 0          | "you went behind their back"
  confided_in     | -1          | -2         | "you came clean"
  shown_up        | -1          | 1          | "you rubbed it in"
  let_in          | 1           | 0          | "you let them in on it"
}

pub fn Mood.feel(edit self, feeling: Feeling) {
  @warmth = (@warmth + feeling.warmth).clamp(0, highest_level)
  @pride = (@pride + feeling.pride).clamp(0, highest_level)
}

// A feeling, and how far it really moved each meter. That's less than usual at a meter's limit.
pub data Felt { feeling: Feeling, warmth: Int, pride: Int }

pub fn Mood.feel_in_turn(edit self, feelings: [Feeling]) -> List<Felt> {
  claim result.map(felt => felt.feeling) == feelings
  claim result.sum(felt => felt.warmth) == @warmth - old @warmth
  claim result.sum(felt => felt.pride) == @pride - old @pride

  var all = List<Felt>()
  for feeling in feelings {
    before = copy self
    @feel(feeling)
    all.push(Felt { feeling, warmth: @warmth - before.warmth, pride: @pride - before.pride })
  }

  all
}

pub const warmth_to_help = 2
pub const warmth_to_make_tea = 4
pub const warmth_to_share = 6

pub fn Mood.will_help(self) -> Bool { @warmth >= warmth_to_help }

// Whether they can bear to be corrected, to step aside or to own up.
pub fn Mood.gives_way(self) -> Bool { @warmth > @pride }

// Someone who was close to owning up anyway can be pushed into it.
pub fn Mood.can_be_cornered(self) -> Bool { @warmth + 3 > @pride }
