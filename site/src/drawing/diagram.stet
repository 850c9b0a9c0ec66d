// The pinning diagram.
import ../rules/job { Job }
import ../rules/promise { Outcome }
import ../words/pin_words { fastener_for, how_to_place }
import ./marks { Marks }
import ./sketch { Sketch }

pub view Diagram(job: Job, outcomes: [Outcome]) {
  <figure class="diagram">
    <svg
      viewBox="-230 0 460 390"
      role="img"
      aria-label="Pinning diagram: {job.garment.label}, from behind"
    >
      <text class="side" x="-218" y="24">"Their left"</text>
      <text class="side" x="218" y="24" text-anchor="end">"Their right"</text>
      <Sketch garment={job.garment} features={job.features.values()}/>
      for outcome in outcomes { <Marks outcome={outcome}/> }
    </svg>
    <figcaption>
      "Seen from behind, and not to scale. "
      if outcomes.any(it => not it.pins.is_empty() and it.zone.measure != :length) {
        {how_to_place(fastener_for(job))}
      }
    </figcaption>
  </figure>
}
