// How the interview is put.
import ../rules/feature { Question }
import ../rules/garment { Direction, Measure }

pub table complaint_label(measure: Measure, direction: Direction?) -> Str {
  _       | none           => "Fits"
  :length | some(:let_out) => "Too short"
  :length | some(:take_in) => "Too long"
  _       | some(:let_out) => "Too tight"
  _       | some(:take_in) => "Too loose"
}

pub table amount_hint(measure: Measure, direction: Direction) -> Str {
  :body   | :let_out => "Undo it, let it hang, and measure the gap that won't close."
  :body   | :take_in => "Pinch the slack into one fold, and double its depth."
  :limb   | :let_out => "How much more is needed around each one? Half an inch eases a pull."
  :limb   | :take_in => "Pinch the slack on one side into a fold, and double its depth."
  :length | :let_out => "Measure from the edge down to where it should end."
  :length | :take_in => "Fold it up to where it should end, and measure the fold."
}

pub table question_label(question: Question) -> Str {
  :cloth    => "What's it made of?"
  :lining   => "Is there a lining?"
  :vents    => "Are there vents or slits at the hem?"
  :zipper   => "Where's the zipper?"
  :cuffs    => "What's on the cuffs?"
  :leg_hems => "How do the legs end?"
}

pub fn what_is_being_revised(number: Int) -> Text {
  "You're revising ticket {number}, at the prices that it was quoted."
}
