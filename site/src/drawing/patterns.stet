// The garments as SVG paths. They're seen from behind, so the wearer's left is on the left.
// x is 0 at the center back, and y runs from 0 to 380. Only the right half is given here.
import ../rules/feature { Feature }
import ../rules/garment { Garment }

pub data Pattern { pieces: List<Text>, seams: Text }

pub fn pattern_of(garment: Garment) -> Pattern {
  match garment {
    :jacket => Pattern {
      pieces: [
        "M100 52Q122 60 132 102L166 200L192 308L146 320L120 222L94 132L85 90Z",
        "M0 42L28 26L100 52Q90 92 95 132Q84 196 87 228Q90 280 101 345Q50 356 0 356",
        "M-1 15Q14 15 25 11L35 33Q18 42 -1 42",
      ],
      seams: "M0 42V356M93 98Q70 104 68 130L62 210L68 290L73 350M108 62L152 204L178 311M99 130L130 220L155 317",
    }
    :trousers => Pattern {
      pieces: [
        "M0 26H72Q90 70 92 116L94 200L90 346H32L14 200L0 150",
        "M0 12H70L72 26H0",
        "M26 56H58V61H26Z",
        "M40 10H45V29H40Z",
      ],
      seams: "M0 12V150M66 26Q83 70 85 116L87 200L84 346M0 140Q12 164 21 200L38 346",
    }
    :skirt => Pattern {
      pieces: ["M0 46H104Q132 110 136 190L132 332H0", "M0 28H101L104 46H0"],
      seams: "M0 28V332M98 46Q125 110 129 190L125 332M52 46L60 135",
    }
    :dress => Pattern {
      pieces: ["M0 34Q30 34 38 10L66 16Q64 58 96 68Q94 110 84 150Q106 200 114 240L132 340H0"],
      seams: "M0 34V340M90 67Q88 110 78 150Q100 200 107 240L125 340M40 100V205",
    }
  }
}

// The vents, zippers and buttons that the interview has found. These paths have both halves.
pub table detail_of(garment: Garment, feature: Feature) -> Str? {
  :jacket   | :center_vent  => "M0 356V272L11 282V356"
  :jacket   | :side_vents   => "M73 350L67 276L78 285L83 348M-73 350L-67 276L-78 285L-83 348"
  :jacket   | :cuff_buttons => "M170 288h1M168 279h1M166 270h1M-170 288h-1M-168 279h-1M-166 270h-1"
  :jacket   | :buttonholes  => "M171 288l-11 3M169 279l-11 3M167 270l-11 3M-171 288l11 3M-169 279l11 3M-167 270l11 3"
  :trousers | :cuffed_hems  => "M30 328H90M-30 328H-90"
  :skirt    | :center_vent  => "M0 332V262L12 273V332"
  :skirt    | :side_vents   => "M125 332L127 262M-125 332L-127 262"
  :skirt    | :back_zipper  => "M-4 46V160H4V46"
  :skirt    | :side_zipper  => "M-98 46Q-120 100 -127 160H-119Q-112 100 -90 46"
  :dress    | :center_vent  => "M0 340V286L11 296V340"
  :dress    | :side_vents   => "M125 340L115 282M-125 340L-115 282"
  :dress    | :back_zipper  => "M-4 35V222H4V35"
  :dress    | :side_zipper  => "M-89 80L-78 150L-101 218H-93L-70 150L-81 80Z"
  _         | _             => none
}
