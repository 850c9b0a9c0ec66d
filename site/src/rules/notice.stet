// Linings and waistbands aren't measured, so the customer is told when one may need piecing.
import json { Json }
import ./feature { Features }
import ./rulebook { is_notice_due }
import ./spread { Spread }

pub type Notice = lining | waistband
Notice is Json

pub fn notices_for(spreads: [Spread], features: Features) -> List<Notice> {
  claim are_the_notices(result, spreads, features)

  let_out = spreads.filter(spread => spread.complaint.direction == :let_out)
  var notices = List<Notice>()
  if features.get(:lining) == :lined and not let_out.is_empty() { notices.push(:lining) }
  if let_out.any(spread => spread.complaint.zone.has_waistband()) { notices.push(:waistband) }
  notices
}

// Each is given once if any pinned change calls for it, and otherwise not at all.
pub spec fn are_the_notices(notices: [Notice], spreads: [Spread], features: Features) -> Bool {
  every notice: Notice {
    is_due = spreads.any(spread => is_notice_due(notice, spread.complaint, features))
    notices.count(given => given == notice) == if is_due { 1 } else { 0 }
  }
}
