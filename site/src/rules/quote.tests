import ./complaint { Complaint }
import ./feature { Feature }
import ./garment { Seam }
import ./samples { loose, made_with, tight, tight_body }

fn quote_for(
  changes: [(Complaint, Seam)],
  features: [Feature],
  prices: Prices = Prices {},
) -> Quote {
  spreads = changes.map(((complaint, seam)) => Spread.over(complaint, [seam]) else panic("no room"))
  Quote(spreads, made_with(features), prices)
}

fn work_for(complaint: Complaint, seam: Seam, features: [Feature]) -> List<Work> {
  quote_for([(complaint, seam)], features).charges.map(charge => charge.work)
}

test "a lining and a seam that two changes share are charged once" {
  quote = quote_for([(loose(:jacket_chest, 2), :side), (loose(:jacket_waist, 2), :side)], [:lined])
  expect quote.charges == [
    Charge { work: :open_lining, price: 12.00, zones: [:jacket_chest, :jacket_waist] },
    Charge { work: :side_seams, price: 28.00, zones: [:jacket_chest, :jacket_waist] },
  ]
  expect quote.total() == 40.00
}

test "the shop's own price replaces the usual one" {
  var prices = Prices {}
  prices.own[:hem] = 19.95
  expect quote_for([(loose(:dress_length, 2), :hem)], [:lined], prices: prices).total() == 29.95
}

// The first version's tickets saved only the shop's own prices, so changing these reprices them.
test "the sample prices are those that the first tickets were quoted at" {
  expect Work.all.map(work => Prices {}.price(work))
    == [12, 10, 18, 28, 20, 22, 24, 20, 24, 14, 22, 12, 16, 15, 26, 7, 10, 8, 14, 6, 5]
}

test "a vent is only rebuilt if its own seam moves beside it, and then its lining follows" {
  hips = loose(:jacket_hips, 2)
  expect work_for(hips, :center_back, [:center_vent]) == [:center_back, :center_vent]
  expect work_for(hips, :side, [:center_vent]) == [:side_seams]
  expect work_for(hips, :side, [:side_vents, :lined])
    == [:open_lining, :side_seams, :side_vents, :vent_lining]
  expect work_for(loose(:jacket_waist, 2), :center_back, [:center_vent]) == [:center_back]
  expect work_for(loose(:skirt_length, 2), :hem, [:center_vent]) == [:hem, :center_vent]
}

test "a zipper is only reset if its own seam moves" {
  waist = loose(:dress_waist, 2)
  expect work_for(waist, :center_back, [:back_zipper]) == [:center_back, :zipper]
  expect work_for(waist, :side, [:side_zipper]) == [:side_seams, :zipper]
  expect work_for(waist, :dart, [:back_zipper]) == [:darts]
}

test "a vent that's filed under the zipper isn't charged as one" {
  spread = Spread.over(loose(:skirt_hips, 1), [:center_back]) else panic("no room")
  var features = made_with([])
  features[:zipper] = :center_vent
  expect Quote([spread], features, Prices {}).charges.map(charge => charge.work) == [:center_back]
}

test "a waist with a band needs it opened" {
  zone = each(Zone.trouser_waist, Zone.skirt_waist)
  expect work_for(loose(zone, 2), :side, []) == [:open_waistband, :side_seams]
}

test "each seam of an arm or a leg is its own job" {
  expect work_for(loose(:jacket_arms, 2), :outer_sleeve, [:buttonholes]) == [:outer_sleeves]
  expect work_for(loose(:jacket_arms, 2), :inner_sleeve, [:cuff_buttons]) == [:inner_sleeves]
  expect work_for(loose(:trouser_thighs, 2), :inseam, [:cuffed_hems]) == [:inseams]
}

test "what's on a cuff follows its hem" {
  sleeves = loose(:jacket_sleeves, 2)
  expect work_for(sleeves, :sleeve_hem, [:cuff_buttons]) == [:sleeve_hems, :cuff_buttons]
  expect work_for(sleeves, :sleeve_hem, [:buttonholes]) == [:sleeve_hems, :buttonholes]
  expect work_for(loose(:trouser_legs, 2), :leg_hem, [:cuffed_hems]) == [:leg_hems, :leg_cuffs]
}

test "letting out leaves creases, and a hem with under an inch left needs a facing" {
  expect work_for(tight_body(:jacket_waist, 1, 8, 8, 8), :side, []) == [:side_seams, :press]
  expect work_for(tight(:dress_length, 4, [(:hem, :middle, 32)]), :hem, []) == [:hem, :press]
  expect work_for(tight(:dress_length, 5, [(:hem, :middle, 32)]), :hem, [])
    == [:hem, :face_hem, :press]
}
