// All that the interview has found out about one garment.
import json { Json }
import ./complaint { Complaint, Reading }
import ./feature { Answers, Question, matters }
import ./garment { Direction, Garment, Spot, Zone }
import ./length { Quarters }

// A zone that fits has no direction. It keeps its measurements, in case the customer thinks again.
pub data Entry is Json {
  direction: Direction? = none,
  quarters: Quarters = 4,
  readings: Map<Spot, Reading> = Map(),
}

pub data Job is Json {
  garment: Garment = :jacket,
  entries: Map<Zone, Entry> = Map(),
  answers: Answers = Map(),
}

pub fn Job.entry(edit self, zone: Zone) -> edit Entry { @entries.get_or_insert(zone, Entry {}) }

pub fn Job.complaint(self, zone: Zone) -> Complaint? {
  entry = try @entries.get(zone)
  Complaint {
    zone,
    direction: try entry.direction,
    quarters: entry.quarters,
    readings: entry.readings,
  }
}

// The complaints, from the top of the garment down.
pub fn Job.complaints(self) -> List<Complaint> {
  @garment.zones().filter_map(zone => @complaint(zone))
}

pub fn Job.questions(self) -> List<Question> {
  complaints = @complaints()
  Question.all.filter(question => complaints.any(complaint => matters(question, complaint.zone)))
}
