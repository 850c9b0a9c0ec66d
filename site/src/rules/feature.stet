// The questions about how a garment is made, and so what may be in the way.
import json { Json }
import ./garment { Zone }

pub type Question = cloth | lining | vents | zipper | cuffs | leg_hems
Question is Json

// The clerk's replies to them.
pub table Feature | label: Str {
  everyday_cloth  | "Wool, cotton or a blend"
  delicate_cloth  | "Silk, satin or velvet"
  leather         | "Leather or suede"
  beaded_cloth    | "Beaded"
  unlined         | "No lining"
  lined           | "Lined"
  no_vent         | "No vent"
  center_vent     | "Center vent"
  side_vents      | "Side vents"
  no_zipper       | "No zipper"
  back_zipper     | "Back zipper"
  side_zipper     | "Side zipper"
  plain_cuffs     | "No buttons"
  cuff_buttons    | "Buttons just for show"
  buttonholes     | "Working buttonholes"
  plain_hems      | "Plain hems"
  cuffed_hems     | "Turned-up cuffs"
  unsure          | "Not sure"
}

Feature is Json

// A question that's missing has had no reply yet.
pub type Features = Map<Question, Feature>

pub table choices(question: Question) -> List<Feature> {
  :cloth    => [:everyday_cloth, :delicate_cloth, :leather, :beaded_cloth, :unsure]
  :lining   => [:unlined, :lined, :unsure]
  :vents    => [:no_vent, :center_vent, :side_vents, :unsure]
  :zipper   => [:no_zipper, :back_zipper, :side_zipper, :unsure]
  :cuffs    => [:plain_cuffs, :cuff_buttons, :buttonholes, :unsure]
  :leg_hems => [:plain_hems, :cuffed_hems, :unsure]
}

// A question is only asked if its reply could matter to a zone that's being altered.
pub table matters(question: Question, zone: Zone) -> Bool {
  :cloth or :lining | _                              => true
  :vents            | :jacket_hips or :skirt_hips or :dress_hips => true
  :vents            | :skirt_length or :dress_length => true
  :zipper           | :skirt_waist or :skirt_hips    => true
  :zipper           | :dress_bust or :dress_waist or :dress_hips => true
  :cuffs            | :jacket_sleeves                => true
  :leg_hems         | :trouser_legs                  => true
  _                 | _                              => false
}

test "each feature belongs to one question, and a clerk can always be unsure" {
  feature = each(Feature.all)
  offering = Question.all.count(question => choices(question).has(feature))
  expect offering == if feature == :unsure { Question.all.size } else { 1 }
}
