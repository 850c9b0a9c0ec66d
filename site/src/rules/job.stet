// All that the interview has found out about one garment.
import json { Json }
import ./complaint { Complaint, Reading }
import ./feature { Features, Question, matters }
import ./garment { Direction, Garment, Spot, Zone }
import ./length { Quarters }
import ./rulebook { garment_of, is_asked }

// A zone that fits has no direction. It keeps its measurements, in case the customer thinks again.
pub data Entry is Json {
  direction: Direction? = none,
  quarters: Quarters = 4,
  readings: Map<Spot, Reading> = Map(),
}

pub data Job {
  garment: Garment = :jacket,
  entries: Map<Zone, Entry> = Map(),
  features: Features = Map(),
}

pub Job is Json { features as "answers" }

pub fn Job.entry(edit self, zone: Zone) -> edit Entry { @entries.get_or_insert(zone, Entry {}) }

// The same job for another garment, which may have less cloth inside however alike they look.
pub fn Job.unmeasured(self) -> Job {
  claim result.garment == @garment and identical(result.features, @features)
  claim every zone: Zone {
    result.entries.get(zone)?.direction == @entries.get(zone)?.direction
      and result.entries.get(zone)?.quarters == @entries.get(zone)?.quarters
  }

  // Even a zone that fits loses its folds, since the clerk may yet call it too tight.
  claim every _, entry in result.entries { entry.readings.is_empty() }

  var job = copy self
  for _, edit entry in job.entries { entry.readings.clear() }
  job
}

pub fn Job.complaint(self, zone: Zone) -> Complaint? {
  claim (result is not none) == (@entries.get(zone)?.direction is not none)
  claim if result is some(complaint) and @entries.get(zone) is some(entry) {
    complaint.zone == zone
      and entry.direction == complaint.direction
      and complaint.quarters == entry.quarters
      and identical(complaint.readings, entry.readings)
  }

  entry = try @entries.get(zone)
  Complaint {
    zone,
    direction: try entry.direction,
    quarters: entry.quarters,
    readings: entry.readings,
  }
}

// The complaints, from the top of the garment down.
pub fn Job.complaints(self) -> List<Complaint> {
  // None is made up, and none is dropped.
  claim every complaint in result {
    garment_of(complaint.zone) == @garment
      and identical(@complaint(complaint.zone), some(complaint))
  }

  claim every zone: Zone {
    is_made = garment_of(zone) == @garment and @complaint(zone) is not none
    result.any(complaint => complaint.zone == zone) == is_made
  }

  // Each zone is visited once, in order.
  spec zones = Zone.all.filter(zone => garment_of(zone) == @garment)
  claim identical(result, zones.filter_map(zone => @complaint(zone)))

  @garment.zones().filter_map(zone => @complaint(zone))
}

pub fn Job.questions(self) -> List<Question> {
  claim every question: Question {
    result.has(question) == @complaints().any(complaint => is_asked(question, complaint.zone))
  }

  complaints = @complaints()
  Question.all.filter(question => complaints.any(complaint => matters(question, complaint.zone)))
}
