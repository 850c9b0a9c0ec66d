// Draws a garment, as if it were cut from pattern paper.
import ../rules/feature { Feature }
import ../rules/garment { Garment }
import ./patterns { Pattern, detail_of, pattern_of }

pub view Thumbnail(garment: Garment) {
  <svg class="thumbnail" viewBox="-200 0 400 370" aria-hidden="true">
    <Sketch garment={garment} features={[]}/>
  </svg>
}

pub view Sketch(garment: Garment, features: [Feature]) {
  <g><Half pattern={pattern_of(garment)}/></g>
  <g transform="scale(-1 1)"><Half pattern={pattern_of(garment)}/></g>
  for at, feature in features key at {
    if detail_of(garment, feature) is some(path) {
      <path class="detail" data-feature={feature.name} d={path}/>
    }
  }
}

view Half(pattern: Pattern) {
  for piece in pattern.pieces { <path class="piece" d={piece}/> }
  <path class="seams" d={pattern.seams}/>
}
