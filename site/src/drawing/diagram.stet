// The pinning diagram.
import ../rules/job { Job }
import ./sketch { Sketch }

pub view Diagram(job: Job) {
  <figure class="diagram">
    <svg
      viewBox="-230 0 460 390"
      role="img"
      aria-label="Pinning diagram: {job.garment.label}, from behind"
    >
      <text class="side" x="-218" y="24">"Their left"</text>
      <text class="side" x="218" y="24" text-anchor="end">"Their right"</text>
      <Sketch garment={job.garment} features={job.answers.values()}/>
    </svg>
  </figure>
}
