// The pinning diagram.
import ../rules/job { Job }
import ../rules/plan { Plan }
import ./marks { Marks }
import ./sketch { Sketch }

pub view Diagram(job: Job, plan: Plan) {
  <figure class="diagram">
    <svg
      viewBox="-230 0 460 390"
      role="img"
      aria-label="Pinning diagram: {job.garment.label}, from behind"
    >
      <text class="side" x="-218" y="24">"Their left"</text>
      <text class="side" x="218" y="24" text-anchor="end">"Their right"</text>
      <Sketch garment={job.garment} features={job.answers.values()}/>
      for finding in plan.findings key finding.complaint.zone { <Marks finding={finding}/> }
    </svg>
    <figcaption>
      "Seen from behind, and not to scale. "
      if plan.findings.any(it => it.spread is not none and it.complaint.zone.measure != :length) {
        "Pin inside, through both layers, measuring from the old stitches. “Out” is toward the cut edge."
      }
    </figcaption>
  </figure>
}
